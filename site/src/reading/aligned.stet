// Columns that are lined up with spaces, as in a printed report. Only an amount's position says
// whether it's a debit or a credit there, so an empty cell has to be kept in its place.
import ./amounts { stands_for_amount }
import ./numbers { is_year }

// A run of character positions. `end` is just past the last.
pub data Span { start: Int, end: Int }
data Chunk { span: Span, text: Text }

// A column is wherever the accounts' cells overlap. Titles and rows of years are left out, since
// they run across.
pub fn find_columns(lines: [Str]) -> List<Span> {
  var spans = List<Span>()
  for line in lines {
    found = chunks(line)
    if found.all(chunk => is_year(chunk.text)) { continue }
    if found.size > 1 and found[1..].any(chunk => stands_for_amount(chunk.text)) {
      spans.append(found.map(chunk => chunk.span))
    }
  }

  var columns = List<Span>()
  for span in spans.sorted_by(span => span.start) {
    last = columns.size - 1
    if last >= 0 and span.start < columns[last].end {
      columns[last].end = max(columns[last].end, span.end)
    } else {
      columns.push(span)
    }
  }

  columns
}

pub fn cells(line: Str, columns: [Span]) -> List<Text> {
  var texts = List.filled(max(columns.size, 1), Text(""))
  found = chunks(line)

  // A title may run on over other columns, but doesn't head them.
  is_title = found is [only]
    and not stands_for_amount(only.text)
    and columns.first() is some(first)
    and only.span.start < first.end
  for chunk in found {
    column = if is_title { 0 } else { nearest_column(chunk.span, columns) }

    // With two spaces between them, amounts that share a cell can't be mistaken for one.
    if not texts[column].is_empty() { texts[column].add("  ") }
    texts[column].add(chunk.text)
  }

  texts
}

fn nearest_column(span: Span, columns: [Span]) -> Int {
  var nearest = 0
  for index, column in columns {
    if overlap(span, column) > overlap(span, columns[nearest]) { nearest = index }
  }

  nearest
}

// This is negative for spans that are apart, by the width of the gap.
fn overlap(a: Span, b: Span) -> Int { min(a.end, b.end) - max(a.start, b.start) }

// The pieces of a line that have at least two spaces between them.
fn chunks(line: Str) -> List<Chunk> {
  var found = List<Chunk>(), position = 0
  for piece in line.split_text("  ") {
    text = piece.trim()
    start = position + piece.size - piece.trim_start().size
    position += piece.char_count() + 2

    // A spreadsheet's accounting format sets the currency sign apart from its amount.
    if text is "" | "$" | "€" | "£" { continue }
    found.push(Chunk { span: Span { start, end: start + text.char_count() }, text })
  }

  found
}
