// A line that's called a total, or has no name or number. It's never counted unasked, and it's only
// left out unasked if nothing says that it may be an account.
import ../books/account { AccountId }
import ./amounts { is_wording }
import ./counting { Count }
import ./doubt { Doubt }
import ./entry { Entry, is_called_total }
import ./facts { Facts }
import ./numbers { is_account_number }
import ./rows { Row }
import ./tally { is_sum_of_latest }

pub fn looks_like_total(id: AccountId) -> Bool {
  title = id.title()
  title.is_empty() or is_called_total(title)
}

// For a line that looks like a total, and is no repeat. This is none if it plainly is one.
pub fn doubt_about_total(row: Row, entry: Entry, facts: Facts, count: Count) -> Doubt? {
  claim if result is none {
    is_sum_of_latest(count.accounts(), entry.stated) and not is_account_number(entry.id.number)
  }

  // A nameless line that has words is doubted, unless they call it a total.
  claim if result is none and entry.id.title().is_empty() {
    row.cells.any(cell => is_called_total(cell)) or not row.cells.any(cell => is_wording(cell))
  }

  is_nameless = entry.id.title().is_empty()
  if not count.adds_up_to(entry.stated) {
    return if is_nameless { :unnamed } else { :wrong_total }
  }

  if is_account_number(entry.id.number) { return :numbered_total }
  if not is_nameless { return none }

  is_named = facts.has_words(row) and not row.cells.any(cell => is_called_total(cell))
  if is_named { :name_elsewhere } else { none }
}
