// What one row says about an account, before any sign convention is applied.
import unicode
import ../books/account { AccountId, Words }
import ../books/money { Money, Side }
import ./amounts { Written, read_amount, read_mark }
import ./layout { Layout, Role, reads_just }
import ./numbers { is_account_number }
import ./rows { Row }

// `amount` is from the balance column or the debit column, and `credit` from the credit column.
pub data Stated { amount: Money, credit: Money = 0, mark: Side? = none }

// Equal debits and credits aren't zero here, since only the signs can say that they cancel.
pub fn Stated.is_zero(self) -> Bool { @amount == 0 and @credit == 0 }

// `kind` is the client's word for the type of account, such as "Liability", if it gives one.
pub data Entry { id: AccountId, line: Int, stated: Stated, kind: Text = "" }

pub data UnreadableCell { text: Text }

// This column has the role, and no other does.
spec fn is_alone(layout: Layout, role: Role, column: Size) -> Bool {
  role != :ignored
    and layout.role(column) == role
    and every i, other in layout.roles { other != role or i == column }
}

pub fn text_in(row: Row, layout: Layout, role: Role) -> Text {
  claim every only: Size {
    if is_alone(layout, role, only) { result == row.cell(only) }
  }

  var parts = List<Str>()
  for column, cell in row.cells {
    invariant every only: Size {
      if is_alone(layout, role, only) {
        if only < column and not row.cell(only).is_empty() {
          parts.size == 1 and parts[0] == row.cell(only)
        } else {
          parts.is_empty()
        }
      }
    }

    if layout.role(column) == role and not cell.is_empty() { parts.push(cell) }
  }

  parts.join(" ")
}

// `names_are_numbered` is for a sheet that has its numbers in its names, and no column for them.
pub fn read_id(row: Row, layout: Layout, names_are_numbered: Bool) -> AccountId {
  name = text_in(row, layout, :name)
  if names_are_numbered and cut_number(name) is some(id) { return id }
  AccountId { number: text_in(row, layout, :number), name }
}

// Parts a name such as "1000 · Checking" from what could be its number.
pub fn cut_number(name: Str) -> AccountId? {
  (first_word, rest) = name.cut(' ')
  number = first_word.trim_suffix(":")
  if number.size < 3 or not is_account_number(number) { return none }
  AccountId {
    number,
    name: unicode.trim_where(rest else "", c => c is ' ' | '-' | '–' | '·' | ':'),
  }
}

pub fn is_called_total(name: Str) -> Bool {
  Words.of(name).mention_any(["total", "subtotal", "summe"])
}

// The cell has this amount, or is blank and stands for zero.
spec fn holds(cell: Str, layout: Layout, amount: Money) -> Bool {
  if cell.is_empty() { return amount == 0 }
  read_amount(cell, layout.decimal) is some(written) and written.amount == amount
}

// Returns none if the row's amounts are blank.
pub fn read_stated(row: Row, layout: Layout) -> Stated? {
  // The amounts are those in the layout's columns, each on its own side.
  claim every column: Size {
    if succeeds and reads_just(layout, :column(column)) {
      match result {
        some(stated) => holds(row.cell(column), layout, stated.amount) and stated.credit == 0
        none => row.cell(column).is_empty()
      }
    }
  }

  claim every debit: Size {
    every credit: Size {
      if succeeds and reads_just(layout, :pair(debit, credit)) {
        match result {
          some(stated) => holds(row.cell(debit), layout, stated.amount)
            and holds(row.cell(credit), layout, stated.credit)
          none => row.cell(debit).is_empty() and row.cell(credit).is_empty()
        }
      }
    }
  }

  if layout.has_two_columns() { return read_pair(row, layout) }

  written = try amount_in(row, layout, :balance)
  word = text_in(row, layout, :mark)
  if word.is_empty() { return Stated { amount: written.amount, mark: written.mark } }

  mark = read_mark(word) else fail UnreadableCell { text: word }
  if written.mark == mark.opposite() { fail UnreadableCell { text: word } }
  Stated { amount: written.amount, mark }
}

fn read_pair(row: Row, layout: Layout) -> Stated? {
  (debit, credit) = (amount_in(row, layout, :debit), amount_in(row, layout, :credit))
  if debit is none and credit is none { return none }

  // A mark that contradicts its column leaves no way to tell which was meant.
  if debit?.mark == Side.credit { fail UnreadableCell { text: text_in(row, layout, :debit) } }
  if credit?.mark == Side.debit { fail UnreadableCell { text: text_in(row, layout, :credit) } }
  Stated { amount: debit?.amount else 0, credit: credit?.amount else 0 }
}

fn amount_in(row: Row, layout: Layout, role: Role) -> Written? {
  text = text_in(row, layout, role)
  if text.is_empty() { return none }
  read_amount(text, layout.decimal) else fail UnreadableCell { text }
}
