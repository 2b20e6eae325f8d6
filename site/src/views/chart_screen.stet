// The firm's chart, which opens over any step.
import icons { Icon }
import widgets/toasts
import ../books/category { CategoryId }
import ../firm/chart_change { ChartChange }
import ../firm/chart_table { write_table }
import ../firm/succession { Succession }
import ../firm/usage { Usage, usages }
import ../results
import ../wizard
import ../workspace
import ./categories_table { CategoriesTable }
import ./category_dialog { CategoryDialog }
import ./downloads { download_csv }
import ./firm_panel { FirmPanel }
import ./footer_bar { FooterBar }
import ./succession_dialog { SuccessionDialog }
import ./successors_table { SuccessorsTable }
import ./table_dialog { TableDialog }

type Form =
  | closed
  | adding
  | editing(CategoryId)
  | removing(Succession)
  | pasting
  | replacing(Succession)

pub view ChartScreen() {
  var form = Form.closed
  live named = usages(results.chart, workspace.current, workspace.firm_book)

  // A form is about the chart as it was, which another tab can change.
  task close_stale_form {
    restart on results.chart

    @form = :closed
  }

  fn ask_to_remove(id: CategoryId) {
    others = results.chart.categories_without(id)
    if others.is_empty() {
      toasts.show("A chart has to have at least one category.", kind: :error)
    } else {
      @form = :removing(Succession.of(results.chart, others))
    }
  }

  <hgroup>
    <h1>"The firm's chart"</h1>
    <p>"Every client is mapped to these categories, and exported in this order."</p>
  </hgroup>
  <FirmPanel/>
  <MissingCategories named={@named}/>
  <section class="panel">
    <header>
      <h2>{results.chart.categories.size.with_noun("category", "categories")}</h2>
      <div class="row">
        <button on.click={@form = :adding}><Icon name={icons.plus}/>"Add a category"</button>
        <button on.click={@form = :pasting}>"Replace the chart…"</button>
        <button on.click={download_csv(write_table(results.chart), "chart.csv")}>
          <Icon name={icons.download}/>"Download the chart"
        </button>
      </div>
    </header>
    <CategoriesTable on.open={@form = :editing(value)} on.remove={ask_to_remove(value)}/>
  </section>
  <FooterBar>
    <span>"The chart is kept for every client."</span>
    <button class="primary" on.click={wizard.close_chart()}>"Back to the client"</button>
  </FooterBar>
  match @form {
    :closed => {}
    :adding => <CategoryDialog key="new" category={none} on.close={@form = :closed}/>
    :editing(id) => if results.chart.get(id) is some(category) {
      <CategoryDialog key={id} category={category} on.close={@form = :closed}/>
    }
    :removing(asked) => <SuccessionDialog
      key="removal"
      asked={asked}
      named={@named}
      accept="Remove the category"
      on.close={@form = :closed}
    />
    :pasting => <TableDialog
      on.read={@form = :replacing(Succession.of(results.chart, value))}
      on.close={@form = :closed}
    />
    :replacing(asked) => <SuccessionDialog
      key="replacement"
      asked={asked}
      named={@named}
      accept="Replace the chart"
      on.close={@form = :closed}
    />
  }
}

fn give_successor(id: CategoryId, successor: CategoryId?) {
  var change = ChartChange { categories: results.chart.categories }
  change.answers[id] = successor else return
  workspace.change_chart(change)
}

view MissingCategories(named: Map<CategoryId, Usage>) {
  live missing = results.chart.missing.filter(category => named.has(category.id))

  if @missing.is_empty() { return }

  <section class="panel attention" tabindex="-1">
    <header>
      <h2>"{@missing.size.with_noun("category is", "categories are")} missing"</h2>
      <span class="muted">
        "A mapping that names one places nothing, until it has a successor."
      </span>
    </header>
    <div class="rows">
      <SuccessorsTable
        label="Missing categories"
        leaving={@missing}
        named={named}
        chart={results.chart}
        answers={Map()}
        on.answer={give_successor(value.0, value.1)}
      />
    </div>
  </section>
}
