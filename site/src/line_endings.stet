// A file from another program may begin with a byte order mark, and end its lines in other ways.
pub fn with_plain_line_endings(text: Str) -> Text {
  text.trim_prefix("\u{feff}").replace("\r\n", "\n").replace("\r", "\n")
}
