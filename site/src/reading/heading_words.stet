// Whether a cell or a row sounds like a heading, by its own words and wherever it is on the sheet.
import ../books/account { Words, plain_words }
import ../books/money { Side }
import ./amounts { is_amount, is_formula_error, is_wording, read_mark }
import ./numbers { is_year }
import ./rows { Row }

const vocabulary = """
  account accounts acct gl nominal ledger code number num no nr id name description title particulars
  debit debits dr credit credits cr balance amount opening closing ending
  konto bezeichnung saldo soll haben compte libelle solde
  """

pub const debit_names: List<Text> = ["debit", "dr", "soll"]
pub const credit_names: List<Text> = ["credit", "cr", "haben"]

// This is none for a heading that names both sides, as "Dr (Cr)" does.
pub fn side_named(heading: Str) -> Side? {
  words = Words.of(heading)
  match (words.mention_any(debit_names), words.mention_any(credit_names)) {
    (true, false) => :debit
    (false, true) => :credit
    else => none
  }
}

// The side that the lowest of a column's headings names, among those that name one.
pub fn side_under(headings: [Text]) -> Side? {
  headings.filter_map(heading => side_named(heading)).last()
}

// The row has no amount that rules it out, though the page may know none of its words. "Debit 2026"
// reads as an amount too. So it only passes for a heading beside one such as "Account", or else
// with a full year and where both sides are named.
pub fn could_be_headings(row: Row) -> Bool {
  amounts = row.cells.filter(cell => is_amount(cell) and not is_year(cell))
  if amounts.is_empty() { return true }
  if not amounts.all(cell => numbered_side(cell) is not none) { return false }
  if row.cells.any(cell => is_known_heading(cell) and mentions_accounts(cell)) { return true }
  amounts.all(cell => dated_side(cell) is not none)
    and Set.of(row.cells.filter_map(cell => side_named(cell))).size == 2
}

fn mentions_accounts(cell: Str) -> Bool {
  Words.of(cell).mention_any(["account", "name", "description"])
}

pub fn is_run_of_years(row: Row) -> Bool {
  years = Set.of(row.cells.filter(cell => is_year(cell)).filter_map(cell => cell.to_int()))
  could_be_headings(row) and years.any(year => years.has(year - 1))
}

// The first cell to say just "Account", or the like, if only known headings come before it.
pub fn find_bare_account_cell(row: Row) -> Size? {
  at = try row.cells.find_where(cell => {
    plain_words(cell) is "account" | "account name" | "name" | "description"
  })

  if row.cells[..at].all(cell => is_known_heading(cell) or not is_wording(cell)) {
    at
  } else {
    none
  }
}

pub fn sounds_like_header(row: Row) -> Bool {
  row.cells.count(cell => not cell.is_empty()) >= 2
    and not is_year(row.cell(0))
    and could_be_headings(row)
    and (has_enough_known_headings(row) or has_dated_headings(row))
}

const words_in_accounts: List<Text> = ["opening", "closing", "ending", "balance", "debit", "credit"]

// An amount can pass for a year, as in "Rent, 2000, Dr" or "Opening balance, 2000". So it takes
// more than a mark for each, or such a name, to make headings of them. A broken formula can be
// either as well.
fn has_enough_known_headings(row: Row) -> Bool {
  years = row.cells.count(cell => is_year(cell) or is_formula_error(cell))
  may_be_named = years > 0
    and Words.of(row.cell(0)).mention_any(words_in_accounts)
    and read_mark(row.cell(0)) is none
  names = row.cells[if may_be_named { 1 } else { 0 }..].filter(cell => is_known_heading(cell))
  names.size > years or names.any(name => read_mark(name) is none)
}

// Every word of the cell is in the vocabulary.
fn is_known_heading(cell: Str) -> Bool {
  if is_formula_error(cell) { return false }
  plain = plain_words(cell)
  known = vocabulary.words().list()
  not plain.is_empty() and plain.words().list().all(word => known.has(word))
}

// An account can be called "Opening balance 2025", or have "Dr 2000" and "Cr 2010" as its amounts.
// So where a row has anything that reads as an amount, it needs both sides of one year.
pub fn has_dated_headings(row: Row) -> Bool {
  dated = Set.of(row.cells.filter_map(cell => dated_side(cell)))
  if dated.any(((side, year)) => dated.has((side.opposite(), year))) { return true }
  if row.cells.any(cell => is_amount(cell)) { return false }

  // Beside a broken formula, a bare "Dr" may be an account's mark.
  needs_year = row.cells.any(cell => is_formula_error(cell))
  row.cells[1..].any(cell => {
    words = plain_words(cell).words().list()
    is_known_heading(words.filter(word => not is_year(word)).join(" "))
      and (not needs_year or words.any(word => is_year(word)))
  })
}

// The side and the number in a heading such as "Debit 26".
fn numbered_side(cell: Str) -> (Side, Int)? {
  [number] = plain_words(cell).words().list().filter_map(word => word.to_int()) else return none
  (try side_named(cell), number)
}

fn dated_side(cell: Str) -> (Side, Int)? {
  (side, number) = try numbered_side(cell)
  if is_year("{number}") { (side, number) } else { none }
}
