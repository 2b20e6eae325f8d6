// A field that finds one of the firm's categories from a few letters of its code or name.
import widgets/combobox { Combobox }
import ../books/category { CategoryId }
import ../books/chart { Chart }
import ../books/lookup { look_up }

// Text that's left without a pick is dropped, so the field never shows a category that isn't
// chosen.
pub view CategoryPicker(
  chart: Chart,
  label: Str,
  chosen: CategoryId? = none,
  prompt: Str = "Choose a category…",
  on.choose: CategoryId,
) {
  var typed: Text? = none
  live options = look_up(chart.categories, @typed else "")
  live name = chosen.map(id => chart.marked_name_of(id))

  <Combobox
    aria-label={label}
    placeholder={@name else prompt}
    class="category-picker"
    class.chosen={chosen is not none}
    popup_class="category-options"
    mode={:auto_highlight}
    text={@typed else @name else ""}
    options={@options}
    on.input={@typed = value}
    on.focusin={@typed = ""}
    on.mousedown={if @typed is none { @typed = "" }}
    on.focusout={@typed = none}
    on.pick={
      @typed = none
      on.choose(value.id)
    }
  >
    view heading(category, index) {
      if @options.get(index - 1)?.section != category.section {
        <div class="section">{category.section.label}</div>
      }
    }
    view row(category) {
      <span class="option"><span class="code muted">{category.code}</span>" {category.label}"</span>
    }
  </Combobox>
}
