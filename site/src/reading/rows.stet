// Cutting pasted text into rows of cells. Each line is cut by itself, so that a stray quote can
// never swallow the accounts below it.
import csv
import json { Json }
import unicode
import ./aligned
import ./amounts { stands_for_amount }
import ./spaced

pub table Separator | label: Str {
  tab               | "Tabs"
  semicolon         | "Semicolons"
  bar               | "Bars"
  aligned           | "Aligned columns"
  space             | "Single spaces"
  comma             | "Commas"
}

pub Separator is Json

// `line` counts from 1, as the client's own editor would.
pub data Row { line: Int, text: Text, cells: List<Text> }

pub fn Row.cell(self, column: Int) -> Str { @cells.get(column) else "" }

// An account's row has an amount, and something else beside it.
pub fn Row.looks_like_account(self) -> Bool {
  first = @cells.find_where(cell => not cell.is_empty()) else return false
  others = @cells[first + 1..]
  others.any(cell => stands_for_amount(cell))
    or (stands_for_amount(@cells[first]) and others.any(cell => not cell.is_empty()))
}

// There's a row for each line that isn't blank.
pub fn cut_rows(lines: [Str], separator: Separator) -> List<Row> {
  claim every row in result {
    1 <= row.line <= lines.size and row.text == lines[row.line - 1]
  }

  claim every index, text in lines { text.is_blank() or result.any(row => row.line == index + 1) }
  claim every i in 1..result.size { result[i - 1].line < result[i].line }

  columns = if separator == :aligned { aligned.find_columns(lines) } else { [] }

  var rows = List<Row>()
  for index, text in lines {
    if text.is_blank() { continue }
    cells = match separator {
      :tab => delimited_cells(text, '\t')
      :semicolon => delimited_cells(text, ';')
      :bar => delimited_cells(text, '|')
      :comma => delimited_cells(text, ',')
      :aligned => aligned.cells(text, columns)
      :space => spaced.cells(text)
    }

    rows.push(Row { line: index + 1, text, cells })
  }

  rows
}

fn delimited_cells(text: Str, separator: csv.Separator) -> List<Text> {
  cells = quoted_cells(text, separator) else text.split(separator).list().map(cell => Text(cell))
  cells.map(cell => Text(unicode.trim(cell)))
}

fn quoted_cells(text: Str, separator: csv.Separator) -> List<Text>? {
  if not text.has('"') { return none }
  leniency = csv.Leniency { quotes: :allow_stray, trim_around_quotes: true }
  rows = csv.rows(csv.repair(text, separator, leniency), separator) catch _ { return none }
  rows.first()
}
