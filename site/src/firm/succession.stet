// The question of where each category goes that's about to leave the chart.
import unicode
import ../books/category { Category, CategoryId, Successors }
import ../books/chart { Chart }
import ./chart_change { ChartChange }

// `next` is the chart that the successors are chosen from.
pub data Succession { next: Chart, leaving: List<Category>, answers: Successors }

pub fn Succession.of(chart: Chart, categories: [Category]) -> Succession {
  var next = chart
  next.change(categories)
  leaving = chart.categories.filter(category => not next.has(category.id))
  answers = namesakes(leaving, categories)
  Succession { next, leaving, answers }
}

// A code may now mean something else, so only a name suggests a successor.
fn namesakes(leaving: [Category], categories: [Category]) -> Successors {
  claim every id, successor in result {
    any category in leaving {
      category.id == id and any other in categories {
        other.id == successor and unicode.name_key(other.label) == unicode.name_key(category.label)
      }
    }
  }

  by_name = Map.of(categories, category => (unicode.name_key(category.label), category.id))
  var found = Successors()
  for category in leaving {
    if by_name.get(unicode.name_key(category.label)) is some(id) { found[category.id] = id }
  }

  found
}

pub fn Succession.answer(edit self, id: CategoryId, successor: CategoryId?) {
  if successor is some(chosen) { @answers[id] = chosen } else { _ = @answers.swap_remove(id) }
}

pub fn Succession.change(self) -> ChartChange {
  ChartChange { categories: @next.categories, answers: @answers }
}
