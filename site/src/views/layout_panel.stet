// The page's guesses at the sheet's layout, each of which can be corrected.
import ../reading/amounts { DecimalMark }
import ../reading/columns { ColumnTop }
import ../reading/layout { Layout, Role }
import ../reading/layout_guess { guess_layout }
import ../reading/rows { Separator }
import ../results
import ../workspace

fn set_layout(take layout: Layout) { workspace.change(intake => intake.set_layout(layout)) }

fn assign(column: Size, role: Role) {
  var layout = results.layout
  layout.assign(column, role)
  set_layout(layout)
}

pub view LayoutPanel() {
  is_blank = results.source.text.is_blank()

  <section class="panel">
    <header>
      <h2>"How it's laid out"</h2>
      if results.source.chosen_layout is not none {
        <div class="row">
          <span class="status warning">"Set by hand"</span>
          <button class="small" on.click={workspace.change(intake => intake.guess_again())}>
            "Guess again"
          </button>
        </div>
      }
    </header>
    <div class="pair">
      <label>
        "Cells are separated by"
        <select
          disabled={is_blank}
          value={results.layout.separator}
          on.change={set_layout(guess_layout(results.source.grid(value)))}
        >
          for separator in Separator.all {
            <option value={separator.name}>{separator.label}</option>
          }
        </select>
      </label>
      <label>
        "Amounts look like"
        <select
          disabled={is_blank}
          value={results.layout.decimal}
          on.change={set_layout(Layout { ..results.layout, decimal: value })}
        >
          for decimal in DecimalMark.all { <option value={decimal.name}>{decimal.example}</option> }
        </select>
      </label>
    </div>
    <ul>
      for column in results.sheet.column_tops {
        if not (column.header_cell.is_empty() and column.values.is_empty()) {
          <ColumnChoice column={column}/>
        }
      }
    </ul>
  </section>
}

view ColumnChoice(column: ColumnTop) {
  name = "Column {column.index + 1}"

  <li class="pair">
    <div>
      <strong>
        if column.header_cell.is_empty() { {name} } else { {column.header_cell} }
      </strong>
      <small class="muted">{column.values[..min(column.values.size, 3)].join(" · ")}</small>
    </div>
    <select
      aria-label={name}
      value={results.layout.role(column.index)}
      on.change={assign(column.index, value)}
    >
      for role in Role.all { <option value={role.name}>{role.label}</option> }
    </select>
  </li>
}
