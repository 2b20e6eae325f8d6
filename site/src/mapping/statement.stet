// The standardized balances, each with its trail back to the client's lines.
import ../books/chart { Category, Section }
import ../books/money { Money, Totals }
import ./placement { Placement }
import ./split { Portion }

// One step of a trail: a portion, and the placed account that it came from.
pub data Posting { source: Placement, portion: Portion }

pub fn Posting.explain(self) -> Text {
  reason = @source.reason()
  if @source.was_moved() { return "{reason}, moved because it's negative" }
  if @portion.has_odd_cent(@source.account.balance) { return "{reason}, with an odd cent" }
  reason
}

pub type Figure {
  pub readonly category: Category,
  pub readonly balance: Money,
  pub readonly trail: List<Posting>,
}
  claim @balance.units == cents_in(@trail)
  claim every posting in @trail { posting.portion.category == @category }

// Whether the balance is on the side that its category doesn't normally have.
pub fn Figure.is_unusual(self) -> Bool { @category.side.balance(@balance) < 0 }

pub fn Figure.cite_lines(self) -> Text {
  numbers = @trail.map(posting => "{posting.source.account.line}").join(", ")
  if @trail.size == 1 { "line {numbers}" } else { "lines {numbers}" }
}

pub type Statement { pub readonly figures: List<Figure>, pub readonly waiting: List<Placement> }

// These are the figures of just these placements, and each has its whole trail.
pub spec fn are_figures_of(figures: [Figure], placements: [Placement]) -> Bool {
  // No category has two figures, and they're in the chart's order.
  is_charted = every i in 1..figures.size {
    Int(figures[i - 1].category) < Int(figures[i].category)
  }

  // Each figure is all that was placed in its category, and nothing else.
  is_exact = every figure in figures {
    figure.balance.units == placements.sum(it => cents_placed(it, figure.category))
  }

  // No entry is invented: each figure has a trail, and all that's in it is one of the portions.
  is_genuine = every figure in figures {
    not figure.trail.is_empty() and every posting in figure.trail {
      placements.has(posting.source) and posting.source.portions.has(posting.portion)
    }
  }

  // No portion is left out, even if others cancel it.
  is_complete = every source in placements {
    every portion in source.portions {
      any figure in figures { figure.trail.has(Posting { source, portion }) }
    }
  }

  is_charted and is_exact and is_genuine and is_complete
}

pub fn Statement.of(placements: [Placement]) -> Statement {
  claim are_figures_of(result.figures, placements)
  claim result.waiting == placements.filter(placement => placement.is_waiting())

  // The figures and the accounts that wait are out of balance by just as much as the client is.
  claim result.figures.sum(figure => figure.balance) + result.waiting.sum(it => it.account.balance)
    == placements.sum(it => it.account.balance)

  Statement {
    figures: gather(postings_of(placements)),
    waiting: placements.filter(placement => placement.is_waiting()),
  }
}

pub fn Statement.totals(self) -> Totals { Totals.of(@figures.map(figure => figure.balance)) }

pub fn Statement.balance_of(self, section: Section) -> Money {
  @figures.sum(figure => if figure.category.section == section { figure.balance } else { 0 })
}

spec fn cents_in(postings: [Posting]) -> Int { postings.sum(it => it.portion.amount.units) }

// How much of this account was placed in this category.
spec fn cents_placed(placement: Placement, category: Category) -> Int {
  placement.portions.sum(it => if it.category == category { it.amount.units } else { 0 })
}

spec fn cents_posted(postings: [Posting], category: Category) -> Int {
  postings.sum(it => if it.portion.category == category { it.portion.amount.units } else { 0 })
}

fn postings_of(placements: [Placement]) -> List<Posting> {
  claim cents_in(result)
    == placements.sum(it => if it.is_waiting() { 0 } else { it.account.balance.units })
  claim every category: Category {
    cents_posted(result, category) == placements.sum(it => cents_placed(it, category))
  }

  claim every posting in result {
    placements.has(posting.source) and posting.source.portions.has(posting.portion)
  }

  claim every source in placements {
    every portion in source.portions { result.has(Posting { source, portion }) }
  }

  var postings = List<Posting>()
  for done, source in placements {
    invariant cents_in(postings)
      == placements[..done].sum(it => if it.is_waiting() { 0 } else { it.account.balance.units })

    postings.append(source.portions.map(portion => Posting { source, portion }))
  }

  postings
}

fn gather(postings: [Posting]) -> List<Figure> {
  claim result.sum(figure => figure.balance.units) == cents_in(postings)
  claim every figure in result {
    figure.trail == postings.filter(posting => posting.portion.category == figure.category)
      and not figure.trail.is_empty()
      and figure.balance.units == cents_posted(postings, figure.category)
  }

  // Each posting's category has one figure, and no more.
  claim every posting in postings {
    result.any(figure => figure.category == posting.portion.category)
  }

  claim every i in 1..result.size { Int(result[i - 1].category) < Int(result[i].category) }

  var figures = List<Figure>()
  for done, category in Category.all {
    invariant figures.sum(figure => figure.balance.units) == total_before(postings, done)
    invariant every figure in figures { Int(figure.category) < done }
    invariant every posting in postings {
      Int(posting.portion.category) >= done
        or figures.any(figure => figure.category == posting.portion.category)
    }

    proof adds_one_category(postings, category)
    trail = postings.filter(posting => posting.portion.category == category)
    balance = trail.sum(posting => posting.portion.amount)
    if not trail.is_empty() { figures.push(Figure { category, balance, trail }) }
  }

  figures
}

// What's posted to the chart's first `count` categories.
spec fn total_before(postings: [Posting], count: Int) -> Int {
  postings.sum(it => if Int(it.portion.category) < count { it.portion.amount.units } else { 0 })
}

proof fn adds_one_category(postings: [Posting], category: Category) {
  claim total_before(postings, Int(category) + 1)
    == total_before(postings, Int(category)) + cents_posted(postings, category)

  if postings.size > 0 { adds_one_category(postings[1..], category) }
}
