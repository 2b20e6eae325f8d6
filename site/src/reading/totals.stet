// Lines that say that they're totals, or have no name to say anything.
import ../books/account { Words }

pub fn is_called_total(name: Str) -> Bool {
  Words.of(name).mention_any(["total", "subtotal", "summe"])
}
