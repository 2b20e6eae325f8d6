// The chart as a table, to download or to replace it with.
import csv
import unicode
import ../books/category { Category, CategoryId, Section }
import ../books/chart { Chart }
import ../books/faults { faults_in, max_categories }
import ../books/money { Side }
import ../line_endings { with_plain_line_endings }

const headings: List<Text> = ["Code", "Category", "Section", "Side"]

pub fn write_table(chart: Chart) -> Text {
  var sheet = csv.Writer.for_people(',')
  sheet.write_row(headings)
  for category in chart.categories {
    sheet.write_row([category.code, category.label, category.section.label, category.side.title])
  }

  sheet.take_text()
}

pub data Problem { line: Int, reason: Text }
pub data BadTable { problems: List<Problem> }

data Row { line: Int, cells: List<Text> }

fn Row.cell(self, column: Int) -> Str { @cells.get(column) else "" }

// Every category gets an id that's new to `chart`, so none takes over from another by itself.
pub fn read_table(text: Str, chart: Chart) -> List<Category> {
  var problems = List<Problem>()
  rows = read_rows(text, edit problems)
  header = rows.first() else Row { line: 1, cells: [] }
  if header.cells.map(cell => cell.lower_ascii()) != headings.map(it => it.lower_ascii()) {
    reason = "The headings have to be {headings.join(", ")}."
    fail BadTable { problems: [Problem { line: header.line, reason }] }
  }

  body = rows[1..]
  var categories = List<Category>()
  for i, row in body {
    categories.push(read_category(row, chart.new_id(offset: i), edit problems))
  }

  for fault in faults_in(categories) {
    reason = fault.flaw.explain(position => "line {body[position].line}")
    problems.push(Problem { line: body[fault.position].line, reason })
  }

  if body.is_empty() and problems.is_empty() {
    problems.push(Problem {
      line: header.line,
      reason: "There are no categories below the headings.",
    })
  }

  if not problems.is_empty() {
    fail BadTable { problems: problems.sorted_by(it => it.line) }
  }

  categories
}

// A row that has a problem still gives a category, so that its code and name are checked too.
fn read_category(row: Row, id: CategoryId, edit problems: List<Problem>) -> Category {
  section = Section.from_name(row.cell(2).lower_ascii())
  side = Side.from_name(row.cell(3).lower_ascii())

  var reasons = List<Text>()
  if row.cells.size > headings.size {
    reasons.push("It has {row.cells.size} cells. A name with a comma in it needs quotes.")
  }

  if section is none {
    reasons.push("The section has to be Assets, Liabilities, Equity, Income or Expenses.")
  }

  if side is none and not row.cell(3).is_empty() {
    reasons.push("The side has to be Debit, Credit or blank.")
  }

  for reason in reasons { problems.push(Problem { line: row.line, reason }) }
  read = section else Section.assets
  Category {
    id,
    code: row.cell(0),
    label: row.cell(1),
    section: read,
    side: side else read.usual_side,
  }
}

// This skips blank rows, and stops once there are too many for a chart.
fn read_rows(text: Str, edit problems: List<Problem>) -> List<Row> {
  lines = with_plain_line_endings(text).lines().map(it => Text(it))
  separator = separator_of(lines)

  var rows = List<Row>()
  for index, line in lines {
    if rows.size + problems.size > max_categories + 1 { break }
    cells = cells_of(line, separator) catch error {
      problems.push(Problem {
        line: index + 1,
        reason: "It can't be cut into cells: {error.kind.message()}.",
      })

      continue
    }

    if not cells.is_empty() { rows.push(Row { line: index + 1, cells }) }
  }

  rows
}

// The headings decide, since a name may have commas.
fn separator_of(lines: [Text]) -> csv.Separator {
  header = lines.first_where(line => line.chars.any(unicode.is_letter)) else ""
  if header.has(',') { ',' } else { '\t' }
}

// Each line is cut by itself, so that a stray quote can't swallow the categories below it. Empty
// cells at the end are dropped.
fn cells_of(line: Str, separator: csv.Separator) -> List<Text> {
  leniency = csv.Leniency { quotes: :allow_stray, trim_around_quotes: true }
  written = csv.rows(csv.repair(line, separator, leniency), separator).first() else []
  var cells = written.map(cell => Text(unicode.trim(csv.unescape_formula(cell))))
  while cells.last() == "" { _ = cells.pop() }
  cells
}
