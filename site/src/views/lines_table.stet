// Every pasted line beside what it was taken for, and the questions about the doubtful ones.
import fields
import extra/data_table { DataTable }
import ../reading/doubt { LineId, Verdict }
import ../reading/entry { read_id, text_in }
import ../reading/layout { Layout }
import ../reading/sheet { Line, describe }
import ../results
import ../workspace

const questions_at_once = 5

fn answer(lines: [Line], verdict: Verdict) {
  ids = lines.map(line => line.id)
  workspace.change(intake => intake.answer_doubts(ids, verdict))
}

fn reset(line: LineId) { workspace.change(intake => intake.reset_line(line)) }

fn leave_out_account(line: LineId) {
  sheet = results.sheet
  workspace.change(intake => intake.leave_out_account(line, sheet))
}

pub view DoubtfulLines(lines: [Line]) {
  <section class="panel attention" tabindex="-1">
    <header>
      <h2>"{lines.size.with_noun("line needs", "lines need")} a look"</h2>
      <span class="muted">"Correct the text or the layout above, or answer here."</span>
    </header>
    <ul class="questions">
      for line in lines[..min(lines.size, questions_at_once)] key line.row.line {
        :doubtful(doubt) = line.reading else continue
        number = line.row.line
        <li>
          <div>
            <p><strong>"Line {number}. "</strong>{doubt.explain()}</p>
            <div class="quoted muted">{line.row.text}</div>
          </div>
          <div class="row">
            if doubt.can_count() {
              <button aria-label="Count line {number}" on.click={answer([line], :count)}>
                "Count it"
              </button>
            }
            <button aria-label="Leave out line {number}" on.click={answer([line], :leave_out)}>
              "Leave it out"
            </button>
          </div>
        </li>
      }
    </ul>
    if lines.size > questions_at_once {
      <div class="row">
        <span class="muted">"These are the first {questions_at_once}."</span>
        <button class="link" on.click={answer(lines, :leave_out)}>
          "Leave out all {lines.size}"
        </button>
      </div>
    }
  </section>
}

data LineRow {
  line: Int,
  name: Text,
  debit: Text,
  credit: Text,
  balance: Text,
  read_as: Text,
  id: LineId,
  is_account: Bool,
}

pub LineRow is fields.Fields

fn line_row(line: Line, layout: Layout, names_are_numbered: Bool) -> LineRow {
  account = read_id(line.row, layout, names_are_numbered)
  LineRow {
    line: line.row.line,
    name: account.title(),
    debit: text_in(line.row, layout, :debit),
    credit: text_in(line.row, layout, :credit),
    balance: "{text_in(line.row, layout, :balance)} {text_in(line.row, layout, :mark)}".trim(),
    read_as: describe(line.reading),
    id: line.id,
    is_account: line.reading is :account(_),
  }
}

fn columns(has_two_columns: Bool) -> List<data_table.Column> {
  amounts: List<Text> = if has_two_columns { ["Debit", "Credit"] } else { ["Balance"] }
  [data_table.column("line", "Line", width: 64), data_table.column("name", "Account")]
    + amounts.map(
      label => data_table.column(
        label.lower_ascii(),
        label,
        sortable: false,
        width: 170,
        numeric: true,
      )
    )
    + [
      data_table.column("read_as", "Read as", filter: true, width: 220),
      data_table.actions_column("Change", width: 120),
    ]
}

pub view LinesTable() {
  live rows = results.sheet.lines.map(
    line => line_row(line, results.layout, results.sheet.names_are_numbered)
  )
  live table = data_table.table(
    @rows,
    row => "{row.line}",
    columns(results.layout.has_two_columns()),
    is_paged: false,
  )

  <section class="panel">
    <h2>"How each line was read"</h2>
    <DataTable table={@table} label="Lines" style.max-height="70vh">
      view cell(row, field) {
        if field != "actions" {
          <span class.muted={not row.is_account}>{@table.cell_text(row, field)}</span>
        } else if results.source.verdicts.has(row.id) {
          <button class="ghost small" aria-label="Reset line {row.line}" on.click={reset(row.id)}>
            "Reset"
          </button>
        } else if row.is_account {
          <button
            class="ghost small"
            aria-label="Leave out line {row.line}"
            on.click={leave_out_account(row.id)}
          >
            "Leave out"
          </button>
        }
      }
    </DataTable>
  </section>
}
