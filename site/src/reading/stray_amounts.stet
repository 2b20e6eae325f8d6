// Amounts that aren't in the columns that are used, so that a line could pass for having none.
import unicode
import ./amounts { has_cents, is_amount }
import ./layout { Layout }
import ./numbers { is_day, is_year }
import ./rows { Row }
import ./spaced { amount_in_name }

// A column such as last year's mostly has its amounts beside those that are used. One whose amounts
// stand alone is more likely to hold balances that would be lost.
pub fn is_side_column(rows: [Row], layout: Layout, column: Int) -> Bool {
  if layout.role(column) != :ignored { return false }
  filled = rows.filter(row => is_amount(row.cell(column)))
  filled.count(row => has_used_amount(row, layout)) * 2 > filled.size
}

fn has_used_amount(row: Row, layout: Layout) -> Bool {
  for column, cell in row.cells {
    if layout.role(column).is_amount and not cell.is_empty() { return true }
  }

  false
}

// A line that was typed with another separator stays in one cell, and could pass for a heading.
pub fn is_uncut_account(row: Row) -> Bool {
  if has_uncut_cents(row) { return true }

  filled = row.cells.filter(cell => not cell.is_empty())
  [only] = filled else return false
  pieces = unicode.split_where(only, c => c is ' ' | ',' | ';' | '|' | '\t')
  numbers = pieces[min(1, pieces.size)..].filter(piece => piece != "-" and is_amount(piece))
  is_date = numbers.size > 1
    and numbers.any(number => is_year(number))
    and numbers.all(number => is_year(number) or is_day(number))
  not numbers.is_empty() and not is_date
}

pub fn has_uncut_cents(row: Row) -> Bool {
  row.cells.any(cell => amount_in_name(cell) is some(ending) and has_cents(ending))
}
