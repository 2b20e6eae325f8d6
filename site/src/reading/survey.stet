// Which columns a sheet has, and which of them hold amounts, whatever its layout says to use.
import json { Json }
import ../books/money { Side }
import ./amounts { stands_for_amount }
import ./doubt { LineId, Verdict }
import ./grid { Grid }
import ./heading_words { side_under }
import ./rows { Row }

// All that's known of a column and doesn't change when an amount is corrected. A column of debits
// or credits is for amounts even while it has none.
pub data ColumnId { index: Size, headings: List<Text>, is_for_amounts: Bool }
pub ColumnId is Json

pub fn ColumnId.side(self) -> Side? { side_under(@headings) }

pub fn ColumnId.heading(self) -> Text { @headings.join(" ") }

// `amounts` has the first few, and is empty unless this is a column of amounts.
pub data SurveyedColumn { id: ColumnId, amounts: List<Text> }

const amounts_to_show = 3
const values_to_sample = 100

pub fn survey(grid: Grid, verdicts: Map<LineId, Verdict>) -> List<SurveyedColumn> {
  body = grid.body()

  // Half of an amount that a comma has cut makes no column, unless its line is counted as it is.
  widest = grid.widest()
  is_ragged = grid.separator == :comma and body.any(row => row.cells.size < widest)
  width = if is_ragged { grid.usual_width() } else { widest }
  counted = Set.of(verdicts.filter((_, verdict) => verdict == :count).keys().map(id => id.text))

  var columns = List<SurveyedColumn>()
  for index in 0..widest {
    // Single spaces cut a line of headings in the wrong places.
    headings = if grid.separator == :space { [] } else { grid.headings.over.get(index) else [] }
    values = values_in(body, index, row => row.cells.size <= width or counted.has(row.text))
    if headings.is_empty() and values.is_empty() { continue }

    var amounts = values.filter(value => is_meant_as_amount(value))
    amounts.truncate(if amounts.size * 2 >= values.size { amounts_to_show } else { 0 })
    is_for_amounts = not amounts.is_empty() or side_under(headings) is not none
    columns.push(SurveyedColumn { id: ColumnId { index, headings, is_for_amounts }, amounts })
  }

  columns
}

// Each value is taken once, so that a long run of blanks or of "n/a" can't hide a column's amounts.
fn values_in(body: [Row], column: Size, is_whole: fn(Row) -> Bool) -> List<Text> {
  var values = Set<Text>()
  for row in body {
    cell = row.cell(column)
    if cell.is_empty() or values.has(cell) { continue }
    if is_whole(row) and row.looks_like_account() { values.add(cell) }
    if values.size == values_to_sample { break }
  }

  values.into_list()
}

// A column that was never rounded can't be read to the cent, but may be the one that's wanted.
fn is_meant_as_amount(value: Str) -> Bool {
  stands_for_amount(value) or value.replace(",", "").to_float() is not none
}
