// The chart's categories, in the order that the exports have them.
import fields
import icons { Icon }
import extra/data_table { DataTable }
import ../books/category { Category, CategoryId }
import ../results
import ./category_name { CategoryName }

data CategoryRow { id: CategoryId, code: Text, label: Text, section: Text, side: Text }
pub CategoryRow is fields.Fields

fn category_row(category: Category) -> CategoryRow {
  CategoryRow {
    id: category.id,
    code: category.code,
    label: category.label,
    section: category.section.label,
    side: category.side.title,
  }
}

pub view CategoriesTable(on.open: CategoryId, on.remove: CategoryId) {
  live columns = [
    data_table.column("code", "Code", sortable: false),
    data_table.column("label", "Category", sortable: false, cell_class: "wrap"),
    data_table.column("section", "Section", sortable: false, filter: true),
    data_table.column("side", "Normal side", sortable: false),
    data_table.actions_column("Change", width: 88),
  ]
  var query = data_table.Query { page_size: 50 }
  live rows = results.chart.categories.map(category => category_row(category))
  live table = data_table.table(@rows, row => row.code, @columns, @query, on.query: @query = value)

  <DataTable table={@table} label="Categories">
    view cell(row, field) {
      match field {
        "label" => <CategoryName id={row.id}/>
        "actions" => {
          <button class="ghost icon small" aria-label="Edit {row.label}" on.click={on.open(row.id)}>
            <Icon name={icons.pencil}/>
          </button>
          <button
            class="ghost icon small"
            aria-label="Remove {row.label}"
            on.click={on.remove(row.id)}
          >
            <Icon name={icons.trash}/>
          </button>
        }
        else => "{@table.cell_text(row, field)}"
      }
    }
  </DataTable>
}
