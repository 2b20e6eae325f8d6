// A category that a mapping names, in its section's color, or marked if it's missing.
import ../books/category { CategoryId }
import ../results

pub view CategoryName(id: CategoryId, children: view() = view() {}) {
  if results.chart.get(id) is some(category) {
    <span class="category section-{category.section.name}">{category.label} children()</span>
  } else {
    <span class="warning">{results.chart.marked_name_of(id)} children()</span>
  }
}
