// A first guess at a sheet's layout, from its headings and from what its columns hold.
import ../books/money { Side }
import ./amounts { DecimalMark, guess_decimal, read_amount, read_mark }
import ./columns { ColumnTop, column_tops }
import ./grid { Grid }
import ./heading_words { credit_names, debit_names, side_named, side_under }
import ./layout { Balances, Layout, Role }
import ./numbers { is_account_number }

const closing_names: List<Text> = ["closing", "ending", "final"]
const balance_names: List<Text> = ["balance", "amount", "net", "saldo", "solde"]
const amount_names = debit_names + credit_names + balance_names
const earlier_names: List<Text> = ["opening", "beginning", "prior", "previous", "last year"]

const number_names: List<Text> = [
  "number", "num", "no", "nr", "code", "id", "acct", "account", "gl",
]

// If the accountant has chosen where the balances are, the rest is guessed to suit them.
pub fn guess_layout(grid: Grid, chosen: Balances? = none) -> Layout {
  columns = column_tops(grid)
  var roles = List.filled(columns.size, Role.ignored)

  marks = columns.filter(it => it.mostly(cell => read_mark(cell) is not none)).map(it => it.index)
  number = guess_numbers(columns)
  rest = columns.filter(column => not marks.has(column.index) and column.index != number)
  if number is some(index) { roles[index] = :number }
  name = guess_names(rest)
  if name is some(index) { roles[index] = :name }
  if rest.first_where(column => column.index != name and column.has_kinds()) is some(kinds) {
    roles[kinds.index] = :kind
  }

  sides = grid.headings.over.map(headings => side_under(headings))
  for (index, role) in chosen?.roles() else guess_amounts(rest, sides) { roles[index] = role }
  if roles.find(:balance) is some(balance) and guess_marks(balance, marks, rest) is some(index) {
    roles[index] = :mark
  }

  cells = columns.filter(column => roles[column.index].is_amount).flat_map(column => column.values)
  Layout { separator: grid.separator, decimal: guess_decimal(cells), roles }
}

// Each balance may have its own marks. A sheet writes them all before its amounts, or all after.
fn guess_marks(balance: Int, marks: [Size], others: [ColumnTop]) -> Size? {
  last_mark = try marks.last()
  come_first = others.any(column => column.index > last_mark and column.is_mostly_amounts())
  marks.min_by(index => ((index - balance).abs(), (index < balance) != come_first))
}

// Account numbers can pass for amounts, so they have to come first or be headed as numbers.
fn guess_numbers(columns: [ColumnTop]) -> Size? {
  first = try columns.find_where(column => not column.values.is_empty())
  columns.find_where(column => {
    (column.index == first or column.is_headed(number_names))
      and column.mostly(cell => is_account_number(cell))
      and not column.is_headed(amount_names)
      and not column.values.any(cell => is_negative(cell))
      and not column.has_cents()
      and columns.any(other => other.index != column.index and other.is_mostly_amounts())
  })
}

fn is_negative(cell: Str) -> Bool {
  DecimalMark.all.any(mark => read_amount(cell, mark) is some(written) and written.amount < 0)
}

// Without a heading to go by, names are told from a column of types by how much they vary.
fn guess_names(columns: [ColumnTop]) -> Size? {
  worded = columns.filter(column => not column.values.is_empty() and not column.is_mostly_amounts())
  if worded.first_where(column => column.is_headed(["name", "title"])) is some(named) {
    return named.index
  }

  worded.min_by(column => (-Set.of(column.values).size, column.has_kinds()))?.index
}

// Beside a closing balance, debits and credits are only the period's movements. `sides` has the
// side that's named above each column, even in a row that isn't the header.
fn guess_amounts(columns: [ColumnTop], sides: [Side?]) -> List<(Size, Role)> {
  current = columns.filter(column => not column.is_headed(earlier_names))
  filled = current.filter(column => column.is_mostly_amounts())
  unsided = filled.filter(column => side_named(column.header_cell) is none)
  if unsided.last_where(column => column.is_headed(closing_names)) is some(closing) {
    return [(closing.index, :balance)]
  }

  if headed_pair(current) is some((debit, credit)) { return [(debit, :debit), (credit, :credit)] }
  if filled.first_where(column => column.is_headed(balance_names)) is some(balance) {
    return [(balance.index, :balance)]
  }

  // Two columns that take turns are debits and credits, whatever they're called.
  row_count = columns.map(column => column.values.size).max() else 0
  match filled {
    [] => []
    [left, right]
      if sides.get(left.index) is some(some(:credit))
        and sides.get(right.index) is some(some(:debit)) => [
          (right.index, :debit),
          (left.index, :credit),
        ]
    [left, right]
      if left.header_cell.is_empty() or left.values.size + right.values.size <= row_count => [
        (left.index, :debit),
        (right.index, :credit),
      ]
    [first, ..] => [(first.index, :balance)]
  }
}

// A worksheet has several pairs of debits and credits, of which the last is the adjusted one.
fn headed_pair(columns: [ColumnTop]) -> (Size, Size)? {
  debit = try columns.last_where(column => column.is_headed(debit_names))
  credit = try columns.last_where(column => column.is_headed(credit_names))
  if debit.index == credit.index { none } else { (debit.index, credit.index) }
}
