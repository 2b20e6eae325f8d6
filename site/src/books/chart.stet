// The firm's categories, in the order that its statements list them.
import ./category { Category, CategoryId, standard_categories }

// `missing` has categories that have left the chart with no successor, so that they can be named.
pub type Chart {
  pub readonly categories: List<Category>,
  pub readonly missing: List<Category>,
  positions: Map<CategoryId, Size>,
}
  claim are_positions_in(@positions, @categories)

spec fn are_positions_in(positions: Map<CategoryId, Size>, categories: [Category]) -> Bool {
  (every i, category in categories { positions.get(category.id) == i })
    and (every id, i in positions { i < categories.size and categories[i].id == id })
}

// This is none if two categories have one id.
pub fn Chart.of(categories: [Category], missing: [Category] = []) -> Chart? {
  var positions = Map<CategoryId, Size>()
  for i, category in categories {
    invariant are_positions_in(positions, categories[..i])

    if positions.has(category.id) { return none }
    positions[category.id] = i
  }

  Chart { categories, missing, positions }
}

pub fn Chart.standard() -> Chart {
  Chart.of(standard_categories) else panic("the standard categories make a chart")
}

pub fn Chart.position(self, id: CategoryId) -> Size? {
  claim if result is some(at) { at < @categories.size }
  claim every i, category in @categories { (category.id == id) == (result == i) }

  @positions.get(id)
}

pub fn Chart.has(self, id: CategoryId) -> Bool {
  claim result == @categories.any(category => category.id == id)

  @position(id) is not none
}

pub fn Chart.get(self, id: CategoryId) -> read Category? {
  claim (result is none) == not @has(id)
  claim if result is some(category) { category.id == id and @categories.has(category) }

  @categories[try @position(id)]
}

// A form that's open can still name a category that another tab has just given a successor.
pub fn Chart.name_of(self, id: CategoryId) -> Text {
  if @get(id) is some(category) { return category.label }
  @missing.first_where(category => category.id == id)?.label else "A removed category"
}

pub fn Chart.marked_name_of(self, id: CategoryId) -> Text {
  if @has(id) { @name_of(id) } else { "{@name_of(id)} (missing)" }
}
