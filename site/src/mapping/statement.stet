// The standardized balances, each with its trail back to the client's lines.
import ../books/category { Category, CategoryId, Section }
import ../books/chart { Chart }
import ../books/money { Money, Precision, Side, Totals, rounded_cents }
import ./placement { Placement }
import ./split { Portion }

// One step of a trail: a portion, and the placed account that it came from.
pub data Posting { source: Placement, portion: Portion }

pub fn Posting.explain(self, chart: Chart) -> Text {
  reason = @source.reason(chart)
  if @source.was_moved(chart) { return "{reason}, moved because it's negative" }
  if @portion.has_odd_cent(@source.account.balance) { return "{reason}, with an odd cent" }
  reason
}

pub type Figure {
  pub readonly category: Category,
  pub readonly balance: Money,
  pub readonly trail: List<Posting>,
}
  claim @balance.units == cents_in(@trail)
  claim every posting in @trail { posting.portion.category == @category.id }

// Whether the balance is on the side that its category doesn't normally have.
pub fn Figure.is_unusual(self) -> Bool { @category.is_negative(@balance) }

// What the figure has in this side's column. One that rounds to 0 stays in its own.
pub fn Figure.amount_on(self, side: Side, precision: Precision) -> Money? {
  claim (result is none) == ((side == :credit) != (@balance < 0))
  claim if result is some(amount) {
    amount.units == rounded_cents(precision, @balance).abs()
      and (amount.units - cents_in(@trail).abs()).abs() <= 50
  }

  precision.round(try side.part_of(@balance))
}

pub fn Figure.cite_lines(self) -> Text {
  numbers = @trail.map(posting => "{posting.source.account.line}").join(", ")
  if @trail.size == 1 { "line {numbers}" } else { "lines {numbers}" }
}

pub type Statement { pub readonly figures: List<Figure>, pub readonly waiting: List<Placement> }

// Each figure is for one of the chart's categories. None has two, and they're in the chart's order.
pub spec fn are_in_order(figures: [Figure], chart: Chart) -> Bool {
  (every figure in figures { chart.categories.has(figure.category) })
    and every i in 1..figures.size {
      chart.position(figures[i - 1].category.id) is some(earlier)
        and chart.position(figures[i].category.id) is some(later)
        and earlier < later
    }
}

// These are the figures of just these placements, and each has its whole trail.
pub spec fn are_figures_of(figures: [Figure], placements: [Placement], chart: Chart) -> Bool {
  // Each figure is all that was placed in its category, and nothing else.
  is_exact = every figure in figures {
    figure.balance.units == placements.sum(it => cents_placed(it, figure.category.id))
  }

  // No entry is invented: each figure has a trail, and all that's in it is one of the portions.
  is_genuine = every figure in figures {
    not figure.trail.is_empty() and every posting in figure.trail {
      placements.has(posting.source) and posting.source.portions.has(posting.portion)
    }
  }

  // No portion is left out, even if others cancel it.
  is_complete = every source in placements {
    every portion in source.portions {
      any figure in figures { figure.trail.has(Posting { source, portion }) }
    }
  }

  are_in_order(figures, chart) and is_exact and is_genuine and is_complete
}

pub fn are_placed_in(placements: [Placement], chart: Chart) -> Bool {
  placements.all(placement => placement.portions.all(portion => chart.has(portion.category)))
}

pub fn Statement.of(placements: [Placement], chart: Chart) -> Statement {
  proved require are_placed_in(placements, chart)
  claim are_figures_of(result.figures, placements, chart)
  claim result.waiting == placements.filter(placement => placement.is_waiting())

  // The figures and the accounts that wait are out of balance by just as much as the client is.
  claim result.figures.sum(figure => figure.balance) + result.waiting.sum(it => it.account.balance)
    == placements.sum(it => it.account.balance)

  Statement {
    figures: gather(postings_of(placements), chart),
    waiting: placements.filter(placement => placement.is_waiting()),
  }
}

pub fn Statement.totals(self) -> Totals { Totals.of(@figures.map(figure => figure.balance)) }

pub fn Statement.balance_of(self, section: Section) -> Money {
  @figures.sum(figure => if figure.category.section == section { figure.balance } else { 0 })
}

spec fn cents_in(postings: [Posting]) -> Int { postings.sum(it => it.portion.amount.units) }

// How much of this account was placed in this category.
spec fn cents_placed(placement: Placement, category: CategoryId) -> Int {
  placement.portions.sum(it => if it.category == category { it.amount.units } else { 0 })
}

spec fn cents_posted(postings: [Posting], category: CategoryId) -> Int {
  postings.sum(it => if it.portion.category == category { it.portion.amount.units } else { 0 })
}

fn postings_of(placements: [Placement]) -> List<Posting> {
  claim cents_in(result)
    == placements.sum(it => if it.is_waiting() { 0 } else { it.account.balance.units })
  claim every category: CategoryId {
    cents_posted(result, category) == placements.sum(it => cents_placed(it, category))
  }

  claim every posting in result {
    placements.has(posting.source) and posting.source.portions.has(posting.portion)
  }

  claim every source in placements {
    every portion in source.portions { result.has(Posting { source, portion }) }
  }

  var postings = List<Posting>()
  for done, source in placements {
    invariant cents_in(postings)
      == placements[..done].sum(it => if it.is_waiting() { 0 } else { it.account.balance.units })

    postings.append(source.portions.map(portion => Posting { source, portion }))
  }

  postings
}

// This sorts the postings in one pass, so that a long chart takes no longer.
fn trails_by_position(postings: [Posting], chart: Chart) -> List<List<Posting>> {
  proved require every posting in postings { chart.has(posting.portion.category) }
  claim result.size == chart.categories.size
  claim result.sum(trail => cents_in(trail)) == cents_in(postings)
  claim every i, category in chart.categories {
    result[i] == postings.filter(posting => posting.portion.category == category.id)
  }

  var trails = List.filled(chart.categories.size, List<Posting>())
  for posting in postings {
    trails[chart.position(posting.portion.category) else panic("it's charted")].push(posting)
  }

  trails
}

fn gather(postings: [Posting], chart: Chart) -> List<Figure> {
  proved require every posting in postings { chart.has(posting.portion.category) }
  claim result.sum(figure => figure.balance.units) == cents_in(postings)
  claim every figure in result {
    figure.trail == postings.filter(posting => posting.portion.category == figure.category.id)
      and not figure.trail.is_empty()
      and figure.balance.units == cents_posted(postings, figure.category.id)
  }

  // Each posting's category has one figure, and no more.
  claim every posting in postings {
    result.any(figure => figure.category.id == posting.portion.category)
  }

  claim are_in_order(result, chart)

  var figures = List<Figure>()
  for i, trail in take trails_by_position(postings, chart) {
    invariant every posting in postings {
      (chart.position(posting.portion.category) is some(at) and at >= i)
        or figures.any(figure => figure.category.id == posting.portion.category)
    }

    invariant every figure in figures { chart.position(figure.category.id) is some(at) and at < i }

    balance = trail.sum(posting => posting.portion.amount)
    if not trail.is_empty() {
      figures.push(Figure { category: chart.categories[i], balance, trail })
    }
  }

  figures
}
