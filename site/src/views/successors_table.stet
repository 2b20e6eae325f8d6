// Categories that are leaving the chart or have left it, each with a field for its successor.
import fields
import icons { Icon }
import json
import extra/data_table
import ../books/category { Category, CategoryId, Successors }
import ../books/chart { Chart }
import ../firm/usage { Usage }
import ./category_picker { CategoryPicker }

const page_size = 50

data SuccessorRow { id: CategoryId, code: Text, label: Text, named_by: Text }
pub SuccessorRow is fields.Fields

// The page around it sets --rows-height, so that the buttons for more pages stay in sight.
pub view SuccessorsTable(
  label: Str,
  leaving: [Category],
  named: Map<CategoryId, Usage>,
  chart: Chart,
  answers: Successors,
  on.answer: (CategoryId, CategoryId?),
) {
  live columns = [
    data_table.column("code", "Code", sortable: false),
    data_table.column("label", "Category", sortable: false, cell_class: "wrap"),
    data_table.column("named_by", "Named by", sortable: false, cell_class: "wrap"),
    data_table.column("successor", "Successor", sortable: false, has_data: false),
  ]
  var query = data_table.Query { page_size }
  live rows = leaving.map(category => SuccessorRow {
    id: category.id,
    code: category.code,
    label: category.label,
    named_by: (named.get(category.id) else Usage {}).describe(),
  })

  live table =
    data_table.table(@rows, row => json.encode(row.id), @columns, @query, on.query: @query = value)

  <data_table.Table table={@table} label={label} style.max-height="var(--rows-height)">
    view cell(row, field) {
      if field != "successor" {
        "{@table.cell_text(row, field)}"
        return
      }
      <div class="answer">
        <CategoryPicker
          chart={chart}
          label="Successor of {row.label}"
          chosen={answers.get(row.id)}
          prompt="No successor"
          on.choose={on.answer((row.id, value))}
        />
        if answers.has(row.id) {
          <button
            class="ghost icon small"
            aria-label="Leave {row.label} with no successor"
            on.click={on.answer((row.id, none))}
          >
            <Icon name={icons.x}/>
          </button>
        }
      </div>
    }
  </data_table.Table>
  if leaving.size > page_size or @table.page_count > 1 { <data_table.Footer table={@table}/> }
}
