// The accounts as they'd be counted if no line were left out, which a subtotal may be the sum of.
import ./entry { Entry, Stated }
import ./numbers { is_account_number }
import ./tally { Tally }

// `seen` has the number, name and amounts of each account and subtotal so far.
pub data AsPasted { counted: Tally, seen: Set<(Text, Text, Stated)> }

// Takes a line that's an account unless it's a repeat or a subtotal. Returns true for a subtotal.
pub fn AsPasted.add(edit self, take entry: Entry, is_counted_by_hand: Bool) -> Bool {
  is_new = @seen.add((entry.id.number, entry.id.name, entry.stated))
  if not is_counted_by_hand and not entry.stated.is_zero() {
    if not is_new { return false }
    if not is_account_number(entry.id.number) and @counted.has_subtotal(entry.stated) {
      return true
    }
  }

  @counted.add(entry)
  false
}
