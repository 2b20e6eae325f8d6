// Finding the row that names the columns, if there is one.
import ../books/account { plain_words }
import ./amounts { is_amount }
import ./rows { Row }

const vocabulary = """
  account accounts acct gl nominal ledger code number num no nr id name description title particulars
  debit debits dr credit credits cr balance amount opening closing ending
  konto bezeichnung saldo soll haben compte libelle solde
  """

const rows_to_search = 20

// Of two header rows that come together, the lower one names the columns.
pub fn find_header(rows: [Row]) -> Row? {
  var at = try rows[..min(rows.size, rows_to_search)].find_where(is_header)
  while at + 1 < rows.size and is_header(rows[at + 1]) { at += 1 }
  rows[at]
}

// A year reads as an amount, but can head a column or end a title.
pub fn is_year(cell: Str) -> Bool { cell.to_int() is some(year) and 1990 <= year <= 2099 }

fn is_header(row: Row) -> Bool {
  row.cells.count(cell => not cell.is_empty()) >= 2
    and not is_amount(row.cell(0))
    and row.cells.any(cell => is_column_name(cell))
    and row.cells.all(cell => is_year(cell) or not is_amount(cell))
}

fn is_column_name(cell: Str) -> Bool {
  plain = plain_words(cell)
  known = vocabulary.words().list()
  not plain.is_empty() and plain.words().list().all(word => known.has(word))
}
