// The standardized balances, by section. Choosing a row opens its trail.
import fields
import icons { Icon }
import extra/data_table
import ../books/category { Category, CategoryId }
import ../books/faults { max_categories }
import ../books/money { Money, Precision }
import ../exports/report { Report }
import ../mapping/statement { Figure }

// The last row has the totals, and no category or code.
data BalanceRow {
  category: Category?,
  code: Text,
  label: Text,
  debit: Money?,
  credit: Money?,
  is_unusual: Bool = false,
}

pub BalanceRow is fields.Fields

fn figure_row(figure: Figure, precision: Precision) -> BalanceRow {
  BalanceRow {
    category: figure.category,
    code: figure.category.code,
    label: figure.category.label,
    debit: figure.amount_on(:debit, precision),
    credit: figure.amount_on(:credit, precision),
    is_unusual: figure.is_unusual(),
  }
}

fn rows_of(report: Report, precision: Precision) -> List<BalanceRow> {
  totals = report.totals_in(precision)
  foot = BalanceRow {
    category: none,
    code: "",
    label: "Total",
    debit: totals.debits,
    credit: totals.credits,
  }

  report.statement.figures.map(figure => figure_row(figure, precision)) + [foot]
}

pub view BalancesTable(
  report: Report,
  precision: Precision,
  open: CategoryId,
  on.open: CategoryId,
) {
  live columns = [
    data_table.column("label", "Category", sortable: false, cell_class: "wrap"),
    data_table.column("debit", "Debit", sortable: false),
    data_table.column("credit", "Credit", sortable: false),
  ]
  live table = data_table.table(
    rows_of(report, precision),
    row => row.code,
    @columns,
    data_table.Query { page_size: max_categories + 1 },
  )

  <data_table.Table table={@table} label="Balances" cards={false} class="balances">
    view cell(row, field) {
      match field {
        "debit" => "{row.debit.map(it => precision.show(it)) else ""}"
        "credit" => "{row.credit.map(it => precision.show(it)) else ""}"
        else => if row.category is some(category) {
          <button
            class="plain row-link"
            aria-label="Trail of {row.label}"
            aria-current={if category.id == open { "true" }}
            on.click={on.open(category.id)}
          >
            <span class="code muted wide-only">{row.code}</span>
            <span class="category section-{category.section.name}">{row.label}</span>
            if row.is_unusual {
              <span class="warning"><Icon name={icons.triangle_alert}/></span>
            }
          </button>
        } else {
          <span class="total">{row.label}</span>
        }
      }
    }
  </data_table.Table>
}
