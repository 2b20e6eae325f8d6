// The form for a new or existing category.
import unicode
import widgets/dialog
import ../books/category { Category, Section }
import ../books/money { Side }
import ../firm/chart_change { ChartChange }
import ../results
import ../workspace

pub view CategoryDialog(category: Category?, on.close) {
  var code = category?.code else ""
  var label = category?.label else ""
  var section = category?.section else Section.assets

  // A new category's side follows its section, until one is chosen.
  var side: Side? = category?.side

  live draft = Category {
    id: category?.id else results.chart.new_id(),
    code: unicode.trim(@code),
    label: unicode.trim(@label),
    section: @section,
    side: @side else @section.usual_side,
  }

  live mistake = results.chart.mistake_in(@draft)

  fn save() {
    if @mistake is not none { return }
    workspace.change_chart(ChartChange { categories: results.chart.categories_with(@draft) })
    on.close()
  }

  title = if category is none { "New category" } else { "Edit the category" }

  <dialog.Dialog class="editing" aria-label={title} on.close={on.close()}>
    <form on.submit={save()}>
      <h2>{title}</h2>
      <div class="fields">
        <label>"Code" <input value={edit @code}/></label>
        <label>"Name" <input value={edit @label}/></label>
        <label>
          "Section"
          <select value={edit @section}>
            for choice in Section.all { <option value={choice.name}>{choice.label}</option> }
          </select>
        </label>
        <label>
          "Normal side"
          <select value={@draft.side} on.change={@side = value}>
            for choice in Side.all { <option value={choice.name}>{choice.title}</option> }
          </select>
        </label>
      </div>
      <p class="warning" aria-live="polite">{@mistake else ""}</p>
      <footer>
        <button type="button" on.click={on.close()}>"Cancel"</button>
        <button class="primary" disabled={@mistake is not none}>"Save category"</button>
      </footer>
    </form>
  </dialog.Dialog>
}
