import ../books/account { AccountId }
import ./rules { Pattern, Rank }

fn rule(id: Int, rank: Rank, pattern: Pattern) -> Rule {
  Rule { id, rank, pattern, treatment: Treatment.all_to(:occupancy) }
}

fn shop_rent() -> Subject { Subject.of(AccountId { number: "6100", name: "Shop rent" }) }

test "the strongest rule wins, wherever it is in the list" {
  (strong, weak) = (rule(1, 2, :keywords(["rent"])), rule(2, 3, :range(6000, 6999)))
  expect decide(shop_rent(), [strong, weak], none) == :by_rule(strong)
  expect decide(shop_rent(), [weak, weak, strong], none) == :by_rule(strong)
}

test "equally ranked rules tie even if they agree, and a weaker rule doesn't step in" {
  (first, second) = (rule(1, 2, :keywords(["rent"])), rule(2, 2, :range(6100, 6100)))
  weak = rule(3, 4, :keywords(["shop"]))
  expect decide(shop_rent(), [first, weak, second], none) == :tied([first, second])
}

test "two keywords of one rule are no tie" {
  both = rule(1, 2, :keywords(["shop", "lease", "rent"]))
  expect decide(shop_rent(), [both], none) == :by_rule(both)
  expect both.cite(AccountId { number: "", name: "Shop rent" }) == "Rule 1: “shop”, “rent”"
}

test "a decision by hand beats every rule" {
  chosen = Treatment.all_to(:office)
  expect decide(shop_rent(), [rule(1, 1, :keywords(["rent"]))], chosen) == :by_hand(chosen)
}

test "an account that's just outside every range is unclaimed" {
  rules = [rule(1, 1, :range(6000, 6099)), rule(2, 1, :range(6101, 6999))]
  expect decide(shop_rent(), rules, none) == :unclaimed
  expect decide(shop_rent(), [], none) == :unclaimed
}
