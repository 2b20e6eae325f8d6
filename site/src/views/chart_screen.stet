// The firm's chart, which opens over any step.
import icons { Icon }
import ../books/category { CategoryId }
import ../results
import ../wizard
import ./categories_table { CategoriesTable }
import ./category_dialog { CategoryDialog }
import ./footer_bar { FooterBar }

type Form = closed | adding | editing(CategoryId)

pub view ChartScreen() {
  var form = Form.closed

  <hgroup>
    <h1>"The firm's chart"</h1>
    <p>"Every client is mapped to these categories, and exported in this order."</p>
  </hgroup>
  <section class="panel">
    <header>
      <h2>{results.chart.categories.size.with_noun("category", "categories")}</h2>
      <div class="row">
        <button on.click={@form = :adding}><Icon name={icons.plus}/>"Add a category"</button>
      </div>
    </header>
    <CategoriesTable on.open={@form = :editing(value)}/>
  </section>
  <FooterBar>
    <span>"The chart is kept for every client."</span>
    <button class="primary" on.click={wizard.close_chart()}>"Back to the client"</button>
  </FooterBar>
  match @form {
    :closed => {}
    :adding => <CategoryDialog key="new" category={none} on.close={@form = :closed}/>
    :editing(id) => if results.chart.get(id) is some(category) {
      <CategoryDialog key={id} category={category} on.close={@form = :closed}/>
    }
  }
}
