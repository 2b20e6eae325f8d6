// A thousands' separator that's also the cells' separator cuts an amount in two.
import unicode
import ./amounts { DecimalMark, has_cents, read_amount }
import ./layout { Layout, Role }
import ./rows { Row }

// `usual_width` is how many cells a line should have, and `amount_columns` has those of amounts,
// used or not.
pub fn may_be_cut(row: Row, layout: Layout, usual_width: Int, amount_columns: Set<Int>) -> Bool {
  if layout.separator == :space { return is_cut_at_space(row) }
  if layout.separator != :comma { return false }

  // A line that ends at its amount may have no cell too many: "Cash,1,200.00" fills the next
  // column.
  for column, role in layout.roles {
    if role.is_amount and runs_over(row, layout, column, amount_columns) { return true }
  }

  row.cells.size > usual_width
}

// "Cash 1 200.50" leaves its thousands at the end of its name.
fn is_cut_at_space(row: Row) -> Bool {
  end_of_name = row.cell(0).cut_last(' ').1 else return false
  (first_digits, _) = unicode.split_prefix_where(row.cell(1), unicode.is_digit)
  end_of_name.trim_prefix("(").to_int() is some(-999..=999) and first_digits.size == 3
}

// What some cells are, once they're joined by their commas.
type Joined = one_amount | apart | could_be_either

// Millions fill more cells than one, so this joins them on until one settles it.
fn runs_over(row: Row, layout: Layout, column: Int, amount_columns: Set<Int>) -> Bool {
  var text = Text(row.cell(column))
  if text.is_empty() { return false }
  for next in column + 1..row.cells.size {
    piece = row.cells[next]
    text.add(",{piece}")
    if not could_go_on(row, text, piece) { return false }
    joined = if amount_columns.has(next) {
      joined_to_amounts(text, piece, layout.decimal, layout.role(next))
    } else {
      joined_to_words(text)
    }

    if joined != :could_be_either { return joined == :one_amount }
  }

  false
}

// A digit comes straight after the comma, with no space or quote between them on the line.
fn could_go_on(row: Row, text: Str, piece: Str) -> Bool {
  piece.get(0) is some('0'..='9') and row.text.contains(text)
}

// Digits are out of place in a column of words, so any amount will do: 1,200 or 12,50.
fn joined_to_words(text: Str) -> Joined {
  if has_thousands(text) or has_cents(text) { :one_amount } else { :apart }
}

// "Cash,500,200" could well be two amounts, so it takes cents, or a leading zero within a pair.
// `role` is that of the column that the last piece is in.
fn joined_to_amounts(text: Str, piece: Str, decimal: DecimalMark, role: Role) -> Joined {
  if not has_thousands(text) {
    return if decimal == :comma and has_cents(text) { :one_amount } else { :apart }
  }

  has_leading_zero = role.is_amount and piece.starts_with("0")
  if piece.has('.') or has_leading_zero { :one_amount } else { :could_be_either }
}

// The text is an amount, if its commas mark the thousands.
fn has_thousands(text: Str) -> Bool { read_amount(text, :point) is not none }
