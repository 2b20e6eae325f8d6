// Finding the row that names the columns, if there is one.
import ../books/account { Words, plain_words }
import ../books/money { Side }
import ./amounts { is_amount, is_formula_error, is_mark_or_currency, is_wording, read_mark, stands_for_amount }
import ./headings { is_run_of_years, reads_as_prose }
import ./numbers { is_year }
import ./rows { Row }

const vocabulary = """
  account accounts acct gl nominal ledger code number num no nr id name description title particulars
  debit debits dr credit credits cr balance amount opening closing ending
  konto bezeichnung saldo soll haben compte libelle solde
  """

pub const debit_names: List<Text> = ["debit", "dr", "soll"]
pub const credit_names: List<Text> = ["credit", "cr", "haben"]

const rows_to_search = 20

// Of two header rows that come together, the lower one names the columns.
pub fn find_header(rows: [Row]) -> Row? {
  var at = try List
    .filled_by(min(rows.size, rows_to_search), i => i)
    .first_where(i => { is_header(rows[i]) and not may_be_headed_account(rows, i) })

  while rows.get(at + 1) is some(next) and is_header(next) {
    is_dated = is_run_of_years(next) or has_dated_names(next)
    if not is_dated and may_be_headed_account(rows, at + 1) { break }
    at += 1
  }

  rows[at]
}

// The cells of the rows that could be more headings, or accounts whose amounts look like years.
// They go by their cells, since a long report repeats its headings on each page.
pub fn unclear_headings(rows: [Row], header: Row?) -> Set<List<Text>> {
  end = rows.find_where(row => row.line == header?.line).map(at => at + 2) else rows_to_search
  var unclear = Set<List<Text>>()
  for at, row in rows[..min(rows.size, end)] {
    if is_header(row) and may_be_headed_account(rows, at) { unclear.add(row.cells) }
  }

  unclear
}

// The row has a name and an amount, and there's a line of headings above it.
fn may_be_headed_account(rows: [Row], at: Int) -> Bool {
  row = rows[at]
  row.cells.any(cell => stands_for_amount(cell))
    and row.cells.any(cell => is_wording(cell) or is_mark_or_currency(cell))
    and rows[..min(at, rows_to_search)].any(above => heads(above, row))
}

// A row that's the first to say "Account" over the names is the header, whatever is above it.
fn heads(above: Row, row: Row) -> Bool {
  if above.cells == row.cells { return false }
  names_at = heading_of_names(row)
  if is_header(above) {
    return names_at.map(at => not above.cell(at).is_empty()) else true
  }

  // Words that the page doesn't know are headings if they're over each amount, and aren't a title.
  is_title = reads_as_prose(above) and not row.text.contains(", ")
  if names_at is not none or is_title or not could_be_headings(above) { return false }
  for column, cell in row.cells {
    if stands_for_amount(cell) and above.cell(column).is_empty() { return false }
  }

  above.cells.size > 1
}

fn heading_of_names(row: Row) -> Size? {
  at = try row.cells.find_where(cell => {
    plain_words(cell) is "account" | "account name" | "name" | "description"
  })

  if row.cells[..at].all(cell => is_column_name(cell) or not is_wording(cell)) { at } else { none }
}

// This is none for a heading that names both sides, as "Dr (Cr)" does.
pub fn side_named(heading: Str) -> Side? {
  words = Words.of(heading)
  match (words.mention_any(debit_names), words.mention_any(credit_names)) {
    (true, false) => :debit
    (false, true) => :credit
    else => none
  }
}

// "Debit 2026" reads as an amount too. So it only passes for a heading beside one such as
// "Account", or else with a full year and where both sides are named.
pub fn could_be_headings(row: Row) -> Bool {
  amounts = row.cells.filter(cell => is_amount(cell) and not is_year(cell))
  if amounts.is_empty() { return true }
  if not amounts.all(cell => numbered_side(cell) is not none) { return false }
  if row.cells.any(cell => heads_the_names(cell)) { return true }
  amounts.all(cell => dated_side(cell) is not none)
    and Set.of(row.cells.filter_map(cell => side_named(cell))).size == 2
}

fn heads_the_names(cell: Str) -> Bool {
  is_column_name(cell) and Words.of(cell).mention_any(["account", "name", "description"])
}

fn is_header(row: Row) -> Bool {
  row.cells.count(cell => not cell.is_empty()) >= 2
    and not is_year(row.cell(0))
    and could_be_headings(row)
    and (names_columns(row) or has_dated_names(row))
}

const words_in_accounts: List<Text> = ["opening", "closing", "ending", "balance", "debit", "credit"]

// An amount can pass for a year, as in "Rent, 2000, Dr" or "Opening balance, 2000". So it takes
// more than a mark for each, or such a name, to make headings of them. A broken formula can be
// either as well.
fn names_columns(row: Row) -> Bool {
  years = row.cells.count(cell => is_year(cell) or is_formula_error(cell))
  may_be_named = years > 0
    and Words.of(row.cell(0)).mention_any(words_in_accounts)
    and read_mark(row.cell(0)) is none
  names = row.cells[if may_be_named { 1 } else { 0 }..].filter(cell => is_column_name(cell))
  names.size > years or names.any(name => read_mark(name) is none)
}

fn is_column_name(cell: Str) -> Bool {
  if is_formula_error(cell) { return false }
  plain = plain_words(cell)
  known = vocabulary.words().list()
  not plain.is_empty() and plain.words().list().all(word => known.has(word))
}

// An account can be called "Opening balance 2025", or have "Dr 2000" and "Cr 2010" as its amounts.
// So where a row has anything that reads as an amount, it needs both sides of one year.
fn has_dated_names(row: Row) -> Bool {
  dated = Set.of(row.cells.filter_map(cell => dated_side(cell)))
  if dated.any(((side, year)) => dated.has((side.opposite(), year))) { return true }
  if row.cells.any(cell => is_amount(cell)) { return false }

  // Beside a broken formula, a bare "Dr" may be an account's mark.
  needs_year = row.cells.any(cell => is_formula_error(cell))
  row.cells[1..].any(cell => {
    words = plain_words(cell).words().list()
    is_column_name(words.filter(word => not is_year(word)).join(" "))
      and (not needs_year or words.any(word => is_year(word)))
  })
}

// The side and the number in a heading such as "Debit 26".
fn numbered_side(cell: Str) -> (Side, Int)? {
  [number] = plain_words(cell).words().list().filter_map(word => word.to_int()) else return none
  (try side_named(cell), number)
}

fn dated_side(cell: Str) -> (Side, Int)? {
  (side, number) = try numbered_side(cell)
  if is_year("{number}") { (side, number) } else { none }
}
