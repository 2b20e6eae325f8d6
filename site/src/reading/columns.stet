// What's in a sheet's columns, whatever its layout says to use. There are two views of a column,
// and neither can do the other's job.
//
// A `ColumnTop` is what the layout is guessed from, and what How it's laid out shows. A guess
// should follow what's typical, so it takes the first rows as they come, and only the header's own
// cell. A word in a label above the header, such as "Opening", doesn't decide a column's role.
//
// A `WholeColumn` is what the question about columns goes by. That mustn't pass over any amounts,
// so it looks down the whole sheet, takes each value once, and has every label above the column.
import json { Json }
import ../books/account { Words }
import ../books/money { Side }
import ./amounts { has_cents, is_mark_or_currency, stands_for_amount }
import ./doubt { LineId, Verdict }
import ./grid { Grid }
import ./heading_words { side_under }
import ./rows { Row }
import ./usual_side { side_of_kind }

// `values` has the column's cells that aren't empty, from the rows that look like accounts.
pub data ColumnTop { key index: Size, header_cell: Text, values: List<Text> }

const rows_in_top = 300

pub fn column_tops(grid: Grid) -> List<ColumnTop> {
  body = grid.rows[..min(grid.rows.size, rows_in_top)].filter(
    row => row.line > grid.headings.header_line() and row.looks_like_account()
  )
  List.filled_by(grid.widest(), index => ColumnTop {
    index,
    header_cell: if grid.headings.header is some(row) { row.cell(index) } else { "" },
    values: body.map(row => Text(row.cell(index))).filter(cell => not cell.is_empty()),
  })
}

pub fn ColumnTop.is_mostly_amounts(self) -> Bool { @mostly(cell => stands_for_amount(cell)) }

pub fn ColumnTop.mostly(self, holds: fn(Str) -> Bool) -> Bool {
  @values.count(cell => holds(cell)) * 2 > @values.size
}

pub fn ColumnTop.is_headed(self, names: [Text]) -> Bool {
  Words.of(@header_cell).mention_any(names)
}

pub fn ColumnTop.has_kinds(self) -> Bool { @mostly(cell => side_of_kind(cell) is not none) }

// An account's number can look like 4000.10 too, but then the others have as many digits.
pub fn ColumnTop.has_cents(self) -> Bool {
  @mostly(cell => has_cents(cell)) and Set.of(@values.map(cell => cell.cut('.').0.size)).size > 1
}

// The columns in which most accounts have a mark or a currency, and none has anything else.
pub fn marks_and_currencies(columns: [ColumnTop]) -> List<Size> {
  row_count = columns.map(column => column.values.size).max() else 0
  columns
    .filter(
      it => it.values.size * 2 > row_count and it.values.all(cell => is_mark_or_currency(cell))
    )
    .map(it => it.index)
}

// All that's known of a column and doesn't change when an amount is corrected. A column of debits
// or credits is for amounts even while it has none.
pub data ColumnId { index: Size, headings: List<Text>, is_for_amounts: Bool }
pub ColumnId is Json

pub fn ColumnId.side(self) -> Side? { side_under(@headings) }

pub fn ColumnId.heading(self) -> Text { @headings.join(" ") }

// `amounts` has the first few, and is empty unless this is a column of amounts.
pub data WholeColumn { id: ColumnId, amounts: List<Text> }

const amounts_to_show = 3
const values_to_sample = 100

pub fn whole_columns(grid: Grid, verdicts: Map<LineId, Verdict>) -> List<WholeColumn> {
  body = grid.body()

  // Half of an amount that a comma has cut makes no column, unless its line is counted as it is.
  widest = grid.widest()
  is_ragged = grid.separator == :comma and body.any(row => row.cells.size < widest)
  width = if is_ragged { grid.usual_width() } else { widest }
  counted = Set.of(verdicts.filter((_, verdict) => verdict == :count).keys().map(id => id.text))

  var columns = List<WholeColumn>()
  for index in 0..widest {
    // Single spaces cut a line of headings in the wrong places.
    headings = if grid.separator == :space { [] } else { grid.headings.over.get(index) else [] }
    values = values_in(body, index, row => row.cells.size <= width or counted.has(row.text))
    if headings.is_empty() and values.is_empty() { continue }

    var amounts = values.filter(value => is_meant_as_amount(value))
    amounts.truncate(if amounts.size * 2 >= values.size { amounts_to_show } else { 0 })
    is_for_amounts = not amounts.is_empty() or side_under(headings) is not none
    columns.push(WholeColumn { id: ColumnId { index, headings, is_for_amounts }, amounts })
  }

  columns
}

// Each value is taken once, so that a long run of blanks or of "n/a" can't hide a column's amounts.
fn values_in(body: [Row], column: Size, is_whole: fn(Row) -> Bool) -> List<Text> {
  var values = Set<Text>()
  for row in body {
    cell = row.cell(column)
    if cell.is_empty() or values.has(cell) { continue }
    if is_whole(row) and row.looks_like_account() { values.add(cell) }
    if values.size == values_to_sample { break }
  }

  values.into_list()
}

// A column that was never rounded can't be read to the cent, but may be the one that's wanted.
fn is_meant_as_amount(value: Str) -> Bool {
  stands_for_amount(value) or value.replace(",", "").to_float() is not none
}
