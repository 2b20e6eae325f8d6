// Telling typing, which is undone in runs, from a paste or a cut, which is undone by itself.

const max_char_bytes = 4

pub fn is_keystroke(before: Str, after: Str) -> Bool {
  start = before.common_prefix(after).size
  (was, now) = (before.bytes[start..], after.bytes[start..])
  unchanged = was.reversed().common_prefix(now.reversed()).size
  max(was.size, now.size) - unchanged <= max_char_bytes
}

test "a change is a keystroke just if it removes and adds no more than a character" (
  start: Text,
  end: Text,
) {
  (removed, added) = (each("", "5", "𝟓", "Sales,-500"), each("", "7", "€", "Rents,-777"))
  expect is_keystroke("{start}{removed}{end}", "{start}{added}{end}")
    == (removed.char_count() <= 1 and added.char_count() <= 1)
}
