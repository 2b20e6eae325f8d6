// Where a sheet's headings are, and what they say over each column.
import ../books/account { plain_words }
import ./amounts { is_mark_or_currency, is_wording, stands_for_amount }
import ./heading_words {
  could_be_headings, find_bare_account_cell, has_dated_headings, is_run_of_years, side_named,
  sounds_like_header,
}
import ./rows { Row }
import ./titles { reads_as_prose }

// Two kinds of heading have to be kept apart, because they're trusted for different things.
//
// `header` is the one row that names the columns in words that the page knows. It's sure enough to
// guess a column's role by, and to skip unasked, along with its copies and the titles above it.
//
// `over` has each column's labels from the top down, in any words, such as a year above the header
// or "Now" and "Before". It tells the columns apart for the accountant. A line of those could be an
// account, so one that has an amount is doubted.
//
// `unclear` has the rows that could be more headings, or accounts whose amounts look like years.
// They go by their cells, since a long report repeats its headings on each page. The accounts start
// at row `body_start`.
pub data Headings {
  header: Row?,
  over: List<List<Text>>,
  unclear: Set<List<Text>>,
  body_start: Size,
}

const rows_to_search = 20
const most_heading_rows = 3

pub fn Headings.of(rows: [Row]) -> Headings {
  header = find_header(rows)
  unclear = unclear_rows(rows, header)
  top = rows[..min(rows.size, rows_to_search)]
  commas_are_spaced = top.count(row => reads_as_prose(row)) * 2 > top.size
  body_start = find_body(rows, header, commas_are_spaced)
    else return Headings { header, over: [], unclear, body_start: rows.size }
  over = labels_over(rows[..body_start], header, commas_are_spaced)
  Headings { header, over, unclear, body_start }
}

// This is 0 if there's no header, so that every line is below it.
pub fn Headings.header_line(self) -> Int { @header?.line else 0 }

// Of two header rows that come together, the lower one names the columns.
fn find_header(rows: [Row]) -> Row? {
  var at = try List.filled_by(min(rows.size, rows_to_search), i => i).first_where(i => {
    sounds_like_header(rows[i]) and not may_be_headed_account(rows, i)
  })

  while rows.get(at + 1) is some(next) and sounds_like_header(next) {
    is_dated = is_run_of_years(next) or has_dated_headings(next)
    if not is_dated and may_be_headed_account(rows, at + 1) { break }
    at += 1
  }

  rows[at]
}

fn unclear_rows(rows: [Row], header: Row?) -> Set<List<Text>> {
  end = rows.find_where(row => row.line == header?.line).map(at => at + 2) else rows_to_search
  var unclear = Set<List<Text>>()
  for at, row in rows[..min(rows.size, end)] {
    if sounds_like_header(row) and may_be_headed_account(rows, at) { unclear.add(row.cells) }
  }

  unclear
}

// The row has a name and an amount, and there's a line of headings above it.
fn may_be_headed_account(rows: [Row], at: Int) -> Bool {
  row = rows[at]
  row.cells.any(cell => stands_for_amount(cell))
    and row.cells.any(cell => is_wording(cell) or is_mark_or_currency(cell))
    and rows[..min(at, rows_to_search)].any(above => serves_as_headings_for(above, row))
}

// A row that's the first to say "Account" over the names is the header, whatever is above it.
fn serves_as_headings_for(above: Row, row: Row) -> Bool {
  if above.cells == row.cells { return false }
  names_at = find_bare_account_cell(row)
  if sounds_like_header(above) {
    return names_at.map(at => not above.cell(at).is_empty()) else true
  }

  // Words that the page doesn't know are headings if they're over each amount, and aren't a title.
  is_title = reads_as_prose(above) and not row.text.contains(", ")
  if names_at is not none or is_title or not could_be_headings(above) { return false }
  for column, cell in row.cells {
    if stands_for_amount(cell) and above.cell(column).is_empty() { return false }
  }

  above.cells.size > 1
}

// Where most lines have a space after each comma, that's no sign of a title.
fn find_body(rows: [Row], header: Row?, commas_are_spaced: Bool) -> Size? {
  rows.find_where(row => {
    if row.line <= (header?.line else 0) { return false }
    if header is not none and not row.cell(0).is_empty() { return true }
    is_title = reads_as_prose(row) and not commas_are_spaced and could_be_headings(row)
    row.looks_like_account() and not is_title and not is_run_of_years(row)
  })
}

fn labels_over(above_body: [Row], header: Row?, commas_are_spaced: Bool) -> List<List<Text>> {
  labeled = above_body.filter(row => {
    row.line == header?.line
      or (labels_in(row) > 0 and (commas_are_spaced or not reads_as_prose(row)))
  })

  naming = header else labeled.last() else return []
  var over = List.filled(labeled.map(row => row.cells.size).max() else 0, List<Text>())
  for row in labeled[max(labeled.size - most_heading_rows, 0)..] {
    for column, label in if row.line == naming.line { row.cells } else { spread(row, naming) } {
      if is_label(label) { over[column].push(label) }
    }
  }

  over
}

// A ruled line of dashes says nothing.
fn is_label(cell: Str) -> Bool { not plain_words(cell).is_empty() }

// What's in the first column alone is a title.
fn labels_in(row: Row) -> Int {
  row.cells[min(1, row.cells.size)..].count(cell => is_label(cell))
}

// A merged cell is pasted once, over the first of its columns, and a printed one may be centered.
// So a debit and a credit share a label, and each of several labels lasts until the next.
fn spread(row: Row, naming: Row) -> List<Text> {
  var labels = List.filled_by(max(row.cells.size, naming.cells.size), i => Text(row.cell(i)))
  var second = 1
  while second < naming.cells.size {
    side = side_named(naming.cells[second - 1])
    if side is some(first) and side_named(naming.cells[second]) == first.opposite() {
      if labels[second - 1].is_empty() { labels[second - 1] = row.cell(second) }
      if labels[second].is_empty() { labels[second] = row.cell(second - 1) }
      second += 1
    }

    second += 1
  }

  if labels_in(row) < 2 { return labels }
  for column in 2..naming.cells.size {
    if labels[column].is_empty() and not naming.cells[column].is_empty() {
      labels[column] = labels[column - 1]
    }
  }

  labels
}
