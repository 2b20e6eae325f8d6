// A bookkeeper's usual first checks when a trial balance is out. They only suggest where to look.
import ./account { Account }
import ./money { Money, show, side_of }

const most_suspects = 3

// `difference` is the debits less the credits.
pub fn clues(accounts: [Account], difference: Money) -> List<Text> {
  if difference == 0 { return [] }

  var found = List<Text>()
  for account in accounts {
    place = "{account.id.title()}, on line {account.line},"
    if account.balance * 2 == difference {
      found.push(
        "{place} is half the difference, so it may be a {side_of(difference).opposite().label}."
      )
    } else if account.balance == difference {
      found.push("{place} equals the difference, so it may be counted twice.")
    }
  }

  found.truncate(most_suspects)
  if not found.is_empty() { return found }
  if difference.units % 9 == 0 {
    found.push("The difference divides by 9, as it does when two digits are swapped.")
  }

  found.push("A {side_of(difference).opposite().label} of {show(difference.abs())} may be missing.")
  found
}
