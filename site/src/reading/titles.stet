// Lines such as "At March 31, 2026", whose commas can pass for cells and whose year for an amount.
import ../books/account { Words }
import ./heading_words { credit_names, debit_names }
import ./numbers { is_year }
import ./rows { Row }

// Commas cut a title such as "At March 31, 2026" into cells that head nothing.
pub fn reads_as_prose(row: Row) -> Bool {
  row.cells.size > 1 and not row.cell(0).is_empty() and row.text.trim() == row.cells.join(", ")
}

const title_words: List<Text> = ["trial balance", "as at", "as of", "ended", "ending", "year end"]

// The number in "As at 31 March 2026" or "Page 2" reads as an amount. So does the last one in
// "Account Debit 2026 Credit 2026", since single spaces can't part its headings.
pub fn is_dated_title(row: Row) -> Bool {
  if row.cell(0).equals_no_case_ascii("page") { return true }
  if not is_year(row.cells.last() else "") { return false }
  name = Words.of(row.cell(0))
  Words.of(row.text).mention_any(title_words)
    or (name.mention_any(debit_names) and name.mention_any(credit_names))
}
