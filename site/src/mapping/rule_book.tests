import ../books/account { Account, AccountId }
import ../books/chart { Chart }
import ../books/money { Money }
import ./placement { place_all }

test "the starting rules offer any allowance for bad debts to the receivables, whole" (cents: i32) {
  name = each(
    "Allowance for doubtful receivables",
    "Allowance for Doubtful Accounts",
    "Debtors: allowance for bad debts",
    "Less allowance for bad debt",
  )
  id = AccountId { number: each("", "121", "1210"), name }
  balance = Money.units(cents)
  placement = place_all(
    [Account { id, line: 1, balance }],
    RuleBook.standard().rules,
    Map(),
    Chart.standard(),
  )[0]
  expect placement.is_waiting() == (balance < 0)
  expect placement.decision is :by_rule(rule) | :held_back(rule, _)
    and rule.rank == 2
    and rule.treatment == Treatment.all_to(:receivables)
}
