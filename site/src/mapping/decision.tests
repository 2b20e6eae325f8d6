import ../books/account { AccountId }
import ../books/category { CategoryId }
import ./rules { Pattern, Rank }
import ./split { Share, Split }

const standard = Chart.standard()

fn rule(id: Int, rank: Rank, pattern: Pattern) -> Rule {
  Rule { id, rank, pattern, treatment: Treatment.all_to(:occupancy) }
}

fn shop_rent() -> Subject { Subject.of(AccountId { number: "6100", name: "Shop rent" }) }

test "the strongest rule wins, wherever it is in the list" {
  (strong, weak) = (rule(1, 2, :keywords(["rent"])), rule(2, 3, :range(6000, 6999)))
  expect decide(shop_rent(), 0, [strong, weak], none, standard) == :by_rule(strong)
  expect decide(shop_rent(), 0, [weak, weak, strong], none, standard) == :by_rule(strong)
}

test "equally ranked rules tie even if they agree, and a weaker rule doesn't step in" {
  (first, second) = (rule(1, 2, :keywords(["rent"])), rule(2, 2, :range(6100, 6100)))
  weak = rule(3, 4, :keywords(["shop"]))
  expect decide(shop_rent(), 0, [first, weak, second], none, standard) == :tied([first, second])
}

test "two keywords of one rule are no tie" {
  both = rule(1, 2, :keywords(["shop", "lease", "rent"]))
  expect decide(shop_rent(), 0, [both], none, standard) == :by_rule(both)
  expect both.cite(AccountId { number: "", name: "Shop rent" }) == "Rule 1: “shop”, “rent”"
}

test "a decision by hand beats every rule" {
  chosen = Treatment.all_to(:office)
  expect decide(shop_rent(), 0, [rule(1, 1, :keywords(["rent"]))], chosen, standard)
    == :by_hand(chosen)
}

test "an account that's just outside every range is unclaimed" {
  rules = [rule(1, 1, :range(6000, 6099)), rule(2, 1, :range(6101, 6999))]
  expect decide(shop_rent(), 0, rules, none, standard) == :unclaimed
  expect decide(shop_rent(), 0, [], none, standard) == :unclaimed
}

fn rent_income() -> Subject {
  Subject.of(AccountId { number: "4100", name: "Rent income" })
}

test "a keyword of rank 2 to 5 is held back by a number of another section" {
  held = rule(1, each(2, 3, 4, 5), :keywords(["rent"]))
  expect decide(rent_income(), 0, [held], none, standard) == :held_back(held, :number(:income))
}

test "rank 1, ranges, ties and decisions by hand pay no heed to the section" {
  only = each(rule(1, 1, :keywords(["rent"])), rule(1, 3, :range(4000, 4999)))
  expect decide(rent_income(), 0, [only], none, standard) == :by_rule(only)

  (first, second) = (rule(1, 3, :keywords(["rent"])), rule(2, 3, :keywords(["income"])))
  expect decide(rent_income(), 0, [first, second], none, standard) == :tied([first, second])
  expect decide(rent_income(), 0, [first], first.treatment, standard) == :by_hand(first.treatment)
}

test "only a split's first category is checked" {
  shares = [Share { category: :revenue, percent: 10 }, Share { category: :cash, percent: 90 }]
  rent = rule(1, 3, :keywords(["rent"]))
  fitting = Rule { ..rent, treatment: Treatment { split: Split { shares }, when_negative: :cash } }
  expect decide(rent_income(), 0, [fitting], none, standard) == :by_rule(fitting)

  other = Treatment { split: Split { shares: shares.reversed() }, when_negative: :revenue }
  expect decide(rent_income(), 0, [Rule { ..rent, treatment: other }], none, standard)
    is :held_back(_, _)
}

test "a keyword of rank 2 to 5 is held back by a negative balance, and no weaker rule steps in" {
  subject = Subject.of(
    AccountId { number: each("", "200", "6100"), name: "Shop rent" },
    checks_numbers: each(true, false),
  )
  (held, weak) = (rule(1, each(2, 3, 4), :keywords(["rent"])), rule(2, 5, :range(0, 9999)))
  expect decide(subject, -0.01, [held, weak], none, standard) == :held_back(held, :balance)
  expect decide(subject, each(0, 0.01), [held, weak], none, standard) == :by_rule(held)
}

test "a negative balance holds back no rank 1, range, equity, or rule that says where it goes" {
  rent = rule(1, 3, :keywords(["rent"]))
  only = each(
    Rule { ..rent, rank: 1 },
    Rule { ..rent, pattern: :range(200, 200) },
    Rule { ..rent, treatment: Treatment.all_to(:distributions) },
    Rule { ..rent, treatment: Treatment { ..rent.treatment, when_negative: :occupancy } },
  )
  subject = Subject.of(AccountId { number: "200", name: "Rent" })
  expect decide(subject, -5, [only], none, standard) == :by_rule(only)
}

test "if a rule goes against both the number and the balance, the number is named" {
  held = rule(1, 3, :keywords(["rent"]))
  expect decide(rent_income(), -5, [held], none, standard) == :held_back(held, :number(:income))
}

fn without(id: CategoryId) -> Chart {
  var chart = standard
  chart.change(chart.categories_without(id))
  chart
}

test "a mapping that names a missing category anywhere places nothing, and no other rule steps in" {
  shares = [Share { category: :occupancy, percent: 99 }, Share { category: :cash, percent: 1 }]
  treatment = each(
    Treatment.all_to(:cash),
    Treatment { split: Split { shares } },
    Treatment { ..Treatment.all_to(:occupancy), when_negative: :cash },
  )
  held = Rule { ..rule(1, each(1, 3), each(:keywords(["rent"]), :range(6100, 6100))), treatment }
  weak = rule(2, 5, :range(0, 9999))
  expect decide(shop_rent(), 5, [held, weak], none, without(:cash)) == :held_back(held, :missing)
  expect decide(shop_rent(), 5, [weak], treatment, without(:cash)) == :stranded(treatment)
}

test "a rule that names a missing category still ties" {
  first = rule(1, 2, :keywords(["rent"]))
  second = Rule { ..first, id: 2, treatment: Treatment.all_to(:office) }
  expect decide(shop_rent(), 0, [first, second], none, without(:office)) == :tied([first, second])
}
