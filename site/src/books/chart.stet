// The firm's categories, in the order that its statements list them.
import json { Json }
import ./category { Category, CategoryId, Successors, standard_categories }
import ./faults { faults_in, make_a_chart }

// `missing` has categories that have left the chart with no successor, so that they can be named.
// `successors` says where the standard categories are now, for the standard rules and the samples.
pub type Chart {
  pub readonly categories: List<Category>,
  pub readonly missing: List<Category>,
  pub readonly successors: Successors,
  next_id: u32,
  positions: Map<CategoryId, Size>,
}
  claim are_positions_in(@positions, @categories)

spec fn are_positions_in(positions: Map<CategoryId, Size>, categories: [Category]) -> Bool {
  (every i, category in categories { positions.get(category.id) == i })
    and (every id, i in positions { i < categories.size and categories[i].id == id })
}

// A chart as it's saved. `next_id` is the number of the firm's next category.
pub data Listing {
  categories: List<Category>,
  missing: List<Category> = [],
  successors: Successors = Map(),
  next_id: u32 = 1,
}

pub Listing is Json

pub Chart is StandIn {
  fn stand_in(self) -> Listing { @listing() }
  rejection = "breaks a rule of charts"
  fn from_stand_in(take listing: Listing) -> Chart? { Chart.of(listing) }
}

fn Chart.listing(self) -> Listing {
  Listing { categories: @categories, missing: @missing, successors: @successors, next_id: @next_id }
}

// No page gives out this many ids of categories or of rules. So a counter that has reached this is
// damaged, and one that's near its end would soon overflow.
pub const id_limit = 1_000_000_000

// No id is or will be given twice. Each standard category is still known, or else its successor is.
fn Listing.has_sound_ids(self) -> Bool {
  ids = (@categories + @missing).map(category => category.id)
  known = Set.of(ids)
  known.size == ids.size
    and @next_id < id_limit
    and not ids.any(id => id is :own(number) and number >= @next_id)
    and @successors.all((id, _) => id is not :own(_) and not known.has(id))
    and standard_categories.all(category => known.has(category.id.following(@successors)))
}

spec fn is_by_section(categories: [Category]) -> Bool {
  every i in 1..categories.size { Int(categories[i - 1].section) <= Int(categories[i].section) }
}

// Every chart is made here. This is none if the listing breaks a rule of charts.
pub fn Chart.of(listing: Listing) -> Chart? {
  claim if result is some(chart) {
    make_a_chart(listing.categories)
      and is_permutation(chart.categories, listing.categories)
      and is_by_section(chart.categories)
      and chart.successors == listing.successors
  }

  if listing.categories.is_empty() or not faults_in(listing.categories).is_empty() { return none }
  if listing.missing.any(category => not faults_in([category]).is_empty()) { return none }
  if not listing.has_sound_ids() { return none }

  categories = listing.categories.sorted_by(category => Int(category.section))
  var positions = Map<CategoryId, Size>()
  for i, category in categories {
    invariant are_positions_in(positions, categories[..i])

    if positions.has(category.id) { return none }
    positions[category.id] = i
  }

  Chart {
    categories,
    missing: listing.missing,
    successors: listing.successors,
    next_id: listing.next_id,
    positions,
  }
}

pub fn Chart.standard() -> Chart {
  Chart.of(Listing { categories: standard_categories })
    else panic("the standard categories make a chart")
}

// An id that no category has had. For several, count `offset` up from 0.
pub fn Chart.new_id(self, offset: Size = 0) -> CategoryId { :own(Int(@next_id) + offset) }

// The categories with this one added, or in the place of the one that has its id.
pub fn Chart.categories_with(self, category: Category) -> List<Category> {
  if @get(category.id)?.section == category.section {
    return @categories.map(other => copy if other.id == category.id { category } else { other })
  }

  @categories_without(category.id) + [category]
}

pub fn Chart.categories_without(self, id: CategoryId) -> List<Category> {
  @categories.filter(category => category.id != id)
}

// Why this category can't be added, or take the place of the one that has its id.
pub fn Chart.mistake_in(self, category: Category) -> Text? {
  others = @categories_without(category.id)
  fault = try faults_in(others + [category]).first()
  fault.flaw.explain(position => "{others[position].code} {others[position].label}")
}

// A category that isn't among `categories` goes where `answers` says, or else is missing.
pub fn Chart.change(edit self, categories: [Category], answers: Successors = Map()) {
  require answers.all((gone, successor) => {
    categories.all(it => it.id != gone) and categories.any(it => it.id == successor)
  })

  claim make_a_chart(categories)
  claim is_permutation(@categories, categories) and is_by_section(@categories)

  present = Set.of(categories.map(category => category.id))
  var listing = Listing { ..@listing(), categories }
  listing.missing =
    (@missing + @categories).filter(it => not present.has(it.id) and not answers.has(it.id))
  for category in standard_categories {
    successor = category.id.following(@successors).following(answers)
    if successor != category.id { listing.successors[category.id] = successor }
  }

  for category in categories {
    if category.id is :own(number) and number >= listing.next_id {
      listing.next_id = u32(number + 1)
    }
  }

  self = Chart.of(listing) else panic("a change is checked before it's made")
}

// A missing category is only kept while a mapping names it, or a standard category leads to it.
pub fn Chart.forget_missing(edit self, is_named: fn(CategoryId) -> Bool) {
  standard = standard_categories.map(category => category.id.following(@successors))
  @missing.retain(category => standard.has(category.id) or is_named(category.id))
}

pub fn Chart.position(self, id: CategoryId) -> Size? {
  claim if result is some(at) { at < @categories.size }
  claim every i, category in @categories { (category.id == id) == (result == i) }

  @positions.get(id)
}

pub fn Chart.has(self, id: CategoryId) -> Bool {
  claim result == @categories.any(category => category.id == id)

  @position(id) is not none
}

pub fn Chart.get(self, id: CategoryId) -> read Category? {
  claim (result is none) == not @has(id)
  claim if result is some(category) { category.id == id and @categories.has(category) }

  @categories[try @position(id)]
}

// A form that's open can still name a category that another tab has just given a successor.
pub fn Chart.name_of(self, id: CategoryId) -> Text {
  if @get(id) is some(category) { return category.label }
  @missing.first_where(category => category.id == id)?.label else "A removed category"
}

pub fn Chart.marked_name_of(self, id: CategoryId) -> Text {
  if @has(id) { @name_of(id) } else { "{@name_of(id)} (missing)" }
}
