// What's worked out about a whole sheet before its lines are read, and what that says of one line.
// None of it depends on which lines are counted.
import ./amounts { is_amount, is_mark_or_currency, is_wording }
import ./columns { ColumnTop, WholeColumn, marks_and_currencies }
import ./cut_amounts { may_be_cut }
import ./doubt { Doubt }
import ./entry { read_id, text_in }
import ./grid { Grid }
import ./heading_words { could_be_headings, is_run_of_years }
import ./headings { Headings }
import ./layout { Layout }
import ./names { are_names_numbered }
import ./numbers { is_day, is_year }
import ./rows { Row }
import ./stray_amounts { has_uncut_cents, is_side_column, is_uncut_account }
import ./titles { is_dated_title }
import ./unclear_spacing { unclearly_spaced }

// `amount_columns` has those of amounts, used or not. `side_columns` has the unused ones whose
// amounts are beside those that are used, and `mark_columns` those of marks or currencies.
pub type Facts {
  pub readonly layout: Layout,
  pub readonly headings: Headings,
  pub readonly names_are_numbered: Bool,
  last_line_above_body: Int,
  usual_width: Int,
  amount_columns: Set<Int>,
  side_columns: List<Size>,
  mark_columns: List<Size>,
  unclearly_spaced: Set<Int>,
}

pub fn Facts.of(grid: Grid, layout: Layout, tops: [ColumnTop], columns: [WholeColumn]) -> Facts {
  Facts {
    layout,
    headings: grid.headings,
    names_are_numbered: are_names_numbered(grid, layout),
    last_line_above_body: grid.above_body().last()?.line else 0,
    usual_width: grid.usual_width(),
    amount_columns: Set.of(columns.filter(it => it.id.is_for_amounts).map(it => Int(it.id.index))),
    side_columns: tops.map(it => it.index).filter(at => is_side_column(grid.rows, layout, at)),
    mark_columns: marks_and_currencies(tops),
    unclearly_spaced: unclearly_spaced(grid),
  }
}

// A long report repeats its header on each page, and a title is whatever comes above the first.
pub fn Facts.is_header_or_title(self, row: Row) -> Bool {
  header = @headings.header else return false
  if @headings.unclear.has(row.cells) { return false }
  row.cells == header.cells
    or (row.line < header.line and could_be_headings(row) and not may_be_account(row, @layout))
}

// Above the headings, a name and a year may be a title. But "Rent, 2000" is as likely an account.
fn may_be_account(row: Row, layout: Layout) -> Bool {
  if has_uncut_cents(row) { return true }

  name = read_id(row, layout, false).title()
  last_word = name.words().list().last() else return false
  has_year = layout.roles.any(role => role.is_amount and is_year(text_in(row, layout, role)))
  has_year and not is_day(last_word) and not is_dated_title(row) and not is_run_of_years(row)
}

// For a line that has no amount in the columns that are used.
pub fn Facts.has_stray_amount(self, row: Row) -> Bool {
  for column, cell in row.cells {
    is_accounted_for = @layout.role(column) == :number or @side_columns.has(column)
    if is_amount(cell) and not is_accounted_for { return true }
  }

  is_uncut_account(row) or @unclearly_spaced.has(row.line)
}

// For a line that has one. This is why it may not be one account with that amount.
pub fn Facts.doubt_about(self, row: Row) -> Doubt? {
  if @headings.unclear.has(row.cells) { return :more_headings }
  if row.line < @headings.header_line() { return :above_header }
  if may_be_cut(row, @layout, @usual_width, @amount_columns) { return :cut_amount }
  if may_have_two_accounts(row, @layout) { return :two_accounts }
  if row.line <= @last_line_above_body or is_dated_title(row) { return :dated_title }
  if @unclearly_spaced.has(row.line) { :unclear_spacing } else { none }
}

// Some sheets list the debit accounts on the left, and the credit accounts on the right. So there's
// a name between the two amounts and another outside them, and they aren't both the account's.
fn may_have_two_accounts(row: Row, layout: Layout) -> Bool {
  some(:pair(debit, credit)) = layout.balances() else return false
  worded = List.filled_by(row.cells.size, i => i).filter(column => is_wording(row.cells[column]))
  between = worded.count(column => min(debit, credit) < column < max(debit, credit))
  0 < between < worded.size and worded.any(column => layout.role(column) != :name)
}

// An account can be called "Credit" or "USD", so those are words too, outside their own columns.
pub fn Facts.has_words(self, row: Row) -> Bool {
  if row.cells.any(cell => is_wording(cell)) { return true }
  for column, cell in row.cells {
    is_in_place = @layout.role(column) == :mark or @mark_columns.has(column)
    if is_mark_or_currency(cell) and not is_in_place { return true }
  }

  false
}
