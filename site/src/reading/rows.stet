// Cutting pasted text into rows of cells. Each line is cut by itself, so that a stray quote can
// never swallow the accounts below it.
import csv
import json { Json }
import unicode
import ./aligned
import ./amounts { is_formula_error, read_mark, stands_for_amount }
import ./header { find_header }
import ./headings { find_headings, reads_as_prose }
import ./suspicion { is_dated_title }

pub table Separator | label: Str {
  tab               | "Tabs"
  semicolon         | "Semicolons"
  bar               | "Bars"
  aligned           | "Aligned columns"
  space             | "Single spaces"
  comma             | "Commas"
}

pub Separator is Json

// `line` counts from 1, as the client's own editor would.
pub data Row { line: Int, text: Text, cells: List<Text> }

pub fn Row.cell(self, column: Int) -> Str { @cells.get(column) else "" }

// An account's row has an amount, and something else beside it.
pub fn Row.looks_like_account(self) -> Bool {
  first = @cells.find_where(cell => not cell.is_empty()) else return false
  others = @cells[first + 1..]
  others.any(cell => stands_for_amount(cell))
    or (stands_for_amount(@cells[first]) and others.any(cell => not cell.is_empty()))
}

// There's a row for each line that isn't blank.
pub fn cut_rows(lines: [Str], separator: Separator) -> List<Row> {
  claim every row in result {
    1 <= row.line <= lines.size and row.text == lines[row.line - 1]
  }

  claim every index, text in lines { text.is_blank() or result.any(row => row.line == index + 1) }
  claim every i in 1..result.size { result[i - 1].line < result[i].line }

  columns = if separator == :aligned { aligned.find_columns(lines) } else { [] }

  var rows = List<Row>()
  for index, text in lines {
    if text.is_blank() { continue }
    cells = match separator {
      :tab => delimited_cells(text, '\t')
      :semicolon => delimited_cells(text, ';')
      :bar => delimited_cells(text, '|')
      :comma => delimited_cells(text, ',')
      :aligned => aligned.cells(text, columns)
      :space => spaced_cells(text)
    }

    rows.push(Row { line: index + 1, text, cells })
  }

  rows
}

const lines_to_sample = 200

// Picks the first separator that makes most lines look like accounts. Commas come last, because
// amounts have commas of their own, but they win if they part the headings too.
pub fn guess_separator(lines: [Str]) -> Separator {
  sample = lines[..min(lines.size, lines_to_sample)]
  var best = Separator.tab, best_count = 0
  for separator in Separator.all {
    count = cut_rows(sample, separator).count(row => is_well_cut(row))

    // A title such as "At March 31, 2026" can pass for an account, so a narrow lead isn't enough.
    if count * 2 > best_count * 3 { (best, best_count) = (separator, count) }
  }

  if best != :comma and is_headed_by_commas(sample, best) { return :comma }
  if best != :space { return best }

  // In a short sheet, a dated title and a dated heading are enough to give single spaces the lead.
  others = Separator.all.filter(other => other is not :space | :comma)
  others.first_where(other => is_wholly_cut(cut_rows(sample, other))) else best
}

const stronger_separators: List<Text> = ["\t", ";", "|", "  "]

// Commas part the headings, and give most of the lines below them an amount. `rival` is the
// separator that would be picked otherwise.
fn is_headed_by_commas(lines: [Str], rival: Separator) -> Bool {
  rows = cut_rows(lines, :comma)
  found = find_headings(rows)
  if found.over.is_empty() { return false }

  // The comma in "Account;Balance, EUR" is only part of a heading.
  headings = rows[..found.body_start].flat_map(row => row.cells)
  if rival != :space and headings.any(it => stronger_separators.any(mark => it.contains(mark))) {
    return false
  }

  // Under what could be a title, the comma in "Cash 1,200.00" is more likely the amount's own.
  may_be_title = find_header(rows).map(header => reads_as_prose(header)) else true
  body = rows[found.body_start..].filter(row => row.has_digits())
  with_amounts = body.count(row => {
    row.has_amount() and (not may_be_title or has_comma_outside_numbers(row.text))
  })

  with_amounts * 2 > body.size
}

// The sheet has headings, and each line below them that has digits has an amount.
fn is_wholly_cut(rows: [Row]) -> Bool {
  found = find_headings(rows)
  not found.over.is_empty()
    and rows[found.body_start..].all(row => row.has_amount() or not row.has_digits())
}

fn Row.has_digits(self) -> Bool { @text.bytes.any(byte => byte.is_digit()) }

fn Row.has_amount(self) -> Bool { @cells.any(cell => stands_for_amount(cell)) }

fn has_comma_outside_numbers(text: Str) -> Bool {
  for at, byte in text.bytes {
    is_inside = 0 < at < text.size - 1 and text[at - 1].is_digit() and text[at + 1].is_digit()
    if byte == ',' and not is_inside { return true }
  }

  false
}

// A total may have no name, and then an empty cell comes before its amount.
fn is_well_cut(row: Row) -> Bool {
  if row.looks_like_account() { return not is_dated_title(row) }
  row.cell(0).is_empty() and row.has_amount()
}

fn delimited_cells(text: Str, separator: csv.Separator) -> List<Text> {
  cells = quoted_cells(text, separator) else text.split(separator).list().map(cell => Text(cell))
  cells.map(cell => Text(unicode.trim(cell)))
}

fn quoted_cells(text: Str, separator: csv.Separator) -> List<Text>? {
  if not text.has('"') { return none }
  leniency = csv.Leniency { quotes: :allow_stray, trim_around_quotes: true }
  rows = csv.rows(csv.repair(text, separator, leniency), separator) catch _ { return none }
  rows.first()
}

// Takes the amounts off the end of a line such as "1000 Petty cash 250.00 Dr".
fn spaced_cells(text: Str) -> List<Text> {
  var words = text.words().list(), cells = List<Text>()
  if words is [.., amount, mark] and stands_for_amount(amount) and read_mark(mark) is not none {
    return [words[..words.size - 2].join(" "), "{amount} {mark}"]
  }

  while words.size > 1 and words.last() is some(word) and stands_for_amount(word) {
    // Only the last amount may be bare digits, since a name can end in them: "Visa 4417 80.00".
    if not cells.is_empty() and not (word.has('.') or word.has(',') or is_formula_error(word)) {
      break
    }

    cells.insert(0, word)
    _ = words.pop()
  }

  label = words.join(" ")

  // A comma before the amount means that commas are the separator.
  if label.ends_with(",") { return [text] }
  cells.insert(0, label)
  cells
}
