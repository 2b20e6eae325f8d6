// Signs that a line isn't what it seems, so that a balance could be lost or made up by reading it.
import unicode
import ../books/account { Words }
import ./amounts { has_cents, is_amount, is_wording, read_amount }
import ./entry { read_id, text_in }
import ./heading_words { is_run_of_years }
import ./layout { Layout }
import ./numbers { is_day, is_year }
import ./rows { Row, Separator }
import ./spaced { amount_in_name }
import ./titles { is_dated_title }

// A column such as last year's mostly has its amounts beside those that are used. One whose amounts
// stand alone is more likely to hold balances that would be lost.
pub fn is_side_column(rows: [Row], layout: Layout, column: Int) -> Bool {
  if layout.role(column) != :ignored { return false }
  filled = rows.filter(row => is_amount(row.cell(column)))
  filled.count(row => has_used_amount(row, layout)) * 2 > filled.size
}

fn has_used_amount(row: Row, layout: Layout) -> Bool {
  for column, cell in row.cells {
    if layout.role(column).is_amount and not cell.is_empty() { return true }
  }

  false
}

// A line that was typed with another separator stays in one cell, and could pass for a heading.
pub fn is_uncut_account(row: Row) -> Bool {
  if has_uncut_cents(row) { return true }

  filled = row.cells.filter(cell => not cell.is_empty())
  [only] = filled else return false
  pieces = unicode.split_where(only, c => c is ' ' | ',' | ';' | '|' | '\t')
  numbers = pieces[min(1, pieces.size)..].filter(piece => piece != "-" and is_amount(piece))
  is_date = numbers.size > 1
    and numbers.any(number => is_year(number))
    and numbers.all(number => is_year(number) or is_day(number))
  not numbers.is_empty() and not is_date
}

fn has_uncut_cents(row: Row) -> Bool {
  row.cells.any(cell => amount_in_name(cell) is some(ending) and has_cents(ending))
}

// Above the headings, a name and a year may be a title. But "Rent, 2000" is as likely an account.
pub fn may_be_account(row: Row, layout: Layout) -> Bool {
  if has_uncut_cents(row) { return true }

  name = read_id(row, layout, false).title()
  last_word = name.words().list().last() else return false
  has_year = layout.roles.any(role => role.is_amount and is_year(text_in(row, layout, role)))
  has_year and not is_day(last_word) and not is_dated_title(row) and not is_run_of_years(row)
}

// Some sheets list the debit accounts on the left, and the credit accounts on the right. So there's
// a name between the two amounts and another outside them, and they aren't both the account's.
pub fn may_have_two_accounts(row: Row, layout: Layout) -> Bool {
  some(:pair(debit, credit)) = layout.balances() else return false
  worded = List.filled_by(row.cells.size, i => i).filter(column => is_wording(row.cells[column]))
  between = worded.count(column => min(debit, credit) < column < max(debit, credit))
  0 < between < worded.size and worded.any(column => layout.role(column) != :name)
}

// A thousands' separator that's also the cells' separator cuts an amount in two. `width` is how
// many cells a line should have, and `amount_columns` has those of amounts, used or not.
pub fn may_be_cut(row: Row, layout: Layout, width: Int, amount_columns: Set<Int>) -> Bool {
  if layout.separator == :comma {
    for column, role in layout.roles {
      if role.is_amount and runs_over(row, layout, column, amount_columns) { return true }
    }

    return row.cells.size > width
  }

  if layout.separator != :space { return false }

  end_of_name = row.cell(0).cut_last(' ').1 else return false
  (first_digits, _) = unicode.split_prefix_where(row.cell(1), unicode.is_digit)
  end_of_name.trim_prefix("(").to_int() is some(-999..=999) and first_digits.size == 3
}

// A line that ends at its amount may have no cell too many: "Cash,1,200.00" fills the next column,
// and millions fill two.
fn runs_over(row: Row, layout: Layout, column: Int, amount_columns: Set<Int>) -> Bool {
  var whole = Text(row.cell(column))
  if whole.is_empty() { return false }
  for next in column + 1..row.cells.size {
    piece = row.cells[next]
    whole.add(",{piece}")
    if piece.get(0) is not some('0'..='9') or not row.text.contains(whole) { break }

    has_thousands = read_amount(whole, :point) is not none
    if not amount_columns.has(next) { return has_thousands or has_cents(whole) }

    // "Cash,500,200" could well be two amounts, so it takes cents, or a leading zero within a pair.
    if not has_thousands { return layout.decimal == :comma and has_cents(whole) }
    if piece.has('.') or (layout.role(next).is_amount and piece.starts_with("0")) { return true }
  }

  false
}

// Single spaces can't show an empty cell, and leave any bare digits but the last in the name. So a
// line with fewer amounts than another is unclear, and so is one with an amount left in its name.
pub fn unclear_spacing(rows: [Row], separator: Separator) -> Set<Int> {
  if separator != :space { return Set() }
  accounts = rows.filter(row => row.looks_like_account() and not is_dated_title(row))

  // A total, or a date such as "March 31, 2026", may be the only line with two numbers.
  widest = accounts
      .filter(row => not is_called_total(row.cell(0)) and not row.cell(1).ends_with(","))
      .map(row => row.cells.size)
      .max()
    else 0

  // A name can end in digits or a dash, as "Visa 4417" does. If most do, they're a column.
  endings = accounts.filter_map(row => amount_in_name(row.cell(0)))
  are_a_column = endings.size * 2 > accounts.size and endings.any(ending => ending != "-")

  unclear = accounts.filter(row => {
    if row.cells.size < widest { return true }
    ending = amount_in_name(row.cell(0)) else return false
    if ending == "-" { return are_a_column or widest > 2 }
    are_a_column or not ending.bytes.all(byte => byte.is_digit())
  })

  Set.of(unclear.map(row => row.line))
}

pub fn is_called_total(name: Str) -> Bool {
  Words.of(name).mention_any(["total", "subtotal", "summe"])
}
