import ../books/account { Account, AccountId }
import ../books/category { standard_categories }
import ./placement { place_all }
import ./rules { Rank, Rule, Treatment }
import ./split { Share, Split }

fn account(number: Int, name: Str, balance: Money) -> Account {
  Account { id: AccountId { number: "{number}", name }, line: number, balance }
}

fn keyword_rule(keyword: Str, treatment: Treatment) -> Rule {
  Rule { id: 1, rank: 2, pattern: :keywords([keyword]), treatment }
}

fn two_ways(first: CategoryId, percent: Int, second: CategoryId) -> Split {
  Split {
    shares: [
      Share { category: first, percent: split.Percent(percent) },
      Share { category: second, percent: split.Percent(100 - percent) },
    ],
  }
}

test "splits, negative balances and ties each land where they should" {
  accounts = [
    account(1, "Main bank", 900),
    account(2, "Payroll bank", -40),
    account(3, "Rent", 100.01),
    account(4, "Flour", 5),
    account(5, "Rent of bank vault", 7),
    account(6, "Mystery", -3),
  ]
  book = [
    keyword_rule("bank", Treatment { split: Split.all_to(:cash), when_negative: :overdraft }),
    keyword_rule("rent", Treatment { split: two_ways(:cost_of_sales, 70, :occupancy) }),
    keyword_rule("flour", Treatment.all_to(:cost_of_sales)),
  ]

  statement = Statement.of(place_all(accounts, book, Map(), Chart.standard()), Chart.standard())
  expect statement.figures.map(it => "{it.category.code} {it.balance}")
    == ["A10 900.00", "L10 -40.00", "X10 75.01", "X30 30.00"]
  expect statement.figures[2].trail.map(it => it.source.account.line) == [3, 4]
  expect statement.waiting.map(it => it.account.line) == [5, 6]
  expect statement.totals() == Totals { debits: 1005.01, credits: 40 }
  expect statement.balance_of(:expenses) == 105.01
}

test "accounts that cancel out still have a figure and a trail" {
  accounts = [account(1, "Fees", 5), account(2, "Fees refunded", -5)]
  rule = Rule { ..keyword_rule("fee", Treatment.all_to(:office)), rank: 1 }
  statement = Statement.of(place_all(accounts, [rule], Map(), Chart.standard()), Chart.standard())
  expect statement.figures.map(it => "{it.balance} from {it.trail.size}") == ["0.00 from 2"]
}

expect Statement.of([], Chart.standard()).figures.is_empty()

type Number = Int where 0 <= it <= 7
type Place = Int where 0 <= it < 36
type Part = Int where 1 <= it <= 99

fn id_at(place: Place) -> CategoryId { standard_categories[place].id }

data DrawnRule {
  first: Number,
  last: Number,
  rank: Rank,
  part: Part,
  to: (Place, Place),
  when_negative: Place?,
}

test "each account is in the trails in full, or is waiting" (
  lines: List<(Number, i32)>,
  drawn: List<DrawnRule>,
) {
  var accounts = List<Account>()
  for line, (number, cents) in lines {
    accounts.push(Account { ..account(number, "", Money.units(cents)), line })
  }

  book = drawn.map(it => Rule {
    id: 1,
    rank: it.rank,
    pattern: :range(it.first, it.last),
    treatment: Treatment {
      split: two_ways(id_at(it.to.0), it.part, id_at(it.to.1)),
      when_negative: it.when_negative.map(place => id_at(place)),
    },
  })

  statement = Statement.of(place_all(accounts, book, Map(), Chart.standard()), Chart.standard())
  postings = statement.figures.flat_map(figure => figure.trail)
  for line, (number, cents) in lines {
    ranks = drawn.filter(it => it.first <= number <= it.last).map(it => it.rank).sorted()
    should_wait = ranks.is_empty() or ranks.get(1) == ranks[0]
    own = postings.filter(posting => posting.source.account.line == line)
    expect statement.waiting.any(it => it.account.line == line) == should_wait
    expect if should_wait {
      own.is_empty()
    } else {
      own.sum(it => it.portion.amount).units == cents
    }
  }
}
