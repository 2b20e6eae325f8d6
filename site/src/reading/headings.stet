// What's written above each column, for the accountant to tell the columns apart by.
import ../books/account { plain_words }
import ../books/money { Side }
import ./header { could_be_headings, find_header, side_named }
import ./numbers { is_year }
import ./rows { Row }

// `over` has each column's headings from the top down. The accounts start at row `body_start`.
pub data Headings { over: List<List<Text>>, body_start: Size }

const most_heading_rows = 3
const rows_to_sample = 20

// This takes in rows that the header leaves out, such as years above it or words that it doesn't
// know.
pub fn find_headings(rows: [Row]) -> Headings {
  header = find_header(rows)
  sample = rows[..min(rows.size, rows_to_sample)]
  commas_are_spaced = sample.count(row => reads_as_prose(row)) * 2 > sample.size
  body_start = rows.find_where(row => {
    if row.line <= (header?.line else 0) { return false }
    if header is not none and not row.cell(0).is_empty() { return true }
    is_title = reads_as_prose(row) and not commas_are_spaced and could_be_headings(row)
    row.looks_like_account() and not is_title and not is_run_of_years(row)
  }) else return Headings { over: [], body_start: rows.size }

  above = rows[..body_start].filter(row => {
    row.line == header?.line
      or (labels_in(row) > 0 and (commas_are_spaced or not reads_as_prose(row)))
  })

  naming = header else above.last() else return Headings { over: [], body_start }
  var over = List.filled(above.map(row => row.cells.size).max() else 0, List<Text>())
  for row in above[max(above.size - most_heading_rows, 0)..] {
    for column, label in if row.line == naming.line { row.cells } else { spread(row, naming) } {
      if is_label(label) { over[column].push(label) }
    }
  }

  Headings { over, body_start }
}

// The side that the lowest of a column's headings names, among those that name one.
pub fn side_under(headings: [Text]) -> Side? {
  headings.filter_map(heading => side_named(heading)).last()
}

// Commas cut a title such as "At March 31, 2026" into cells that head nothing.
pub fn reads_as_prose(row: Row) -> Bool {
  row.cells.size > 1 and not row.cell(0).is_empty() and row.text.trim() == row.cells.join(", ")
}

pub fn is_run_of_years(row: Row) -> Bool {
  years = Set.of(row.cells.filter(cell => is_year(cell)).filter_map(cell => cell.to_int()))
  could_be_headings(row) and years.any(year => years.has(year - 1))
}

// A ruled line of dashes says nothing.
fn is_label(cell: Str) -> Bool { not plain_words(cell).is_empty() }

// What's in the first column alone is a title.
fn labels_in(row: Row) -> Int {
  row.cells[min(1, row.cells.size)..].count(cell => is_label(cell))
}

// A merged cell is pasted once, over the first of its columns, and a printed one may be centered.
// So a debit and a credit share a label, and each of several labels lasts until the next.
fn spread(row: Row, naming: Row) -> List<Text> {
  var labels = List.filled_by(max(row.cells.size, naming.cells.size), i => Text(row.cell(i)))
  var second = 1
  while second < naming.cells.size {
    side = side_named(naming.cells[second - 1])
    if side is some(first) and side_named(naming.cells[second]) == first.opposite() {
      if labels[second - 1].is_empty() { labels[second - 1] = row.cell(second) }
      if labels[second].is_empty() { labels[second] = row.cell(second - 1) }
      second += 1
    }

    second += 1
  }

  if labels_in(row) < 2 { return labels }
  for column in 2..naming.cells.size {
    if labels[column].is_empty() and not naming.cells[column].is_empty() {
      labels[column] = labels[column - 1]
    }
  }

  labels
}
