// The geometry of the picture that has the client's accounts on the left, the firm's categories on
// the right, and a ribbon for each portion. Heights are in proportion to amounts.
import ../books/category { Category, CategoryId }
import ../books/money { Money }
import ../mapping/statement { Figure, Posting }

const height_of_all_ribbons = 480.0
const label_height = 15.0
const least_gap = 6.0

pub data Band { top: F64, height: F64 }

pub fn Band.middle(self) -> F64 { @top + @height / 2.0 }

pub data AccountBand { key line: Int, title: Text, band: Band }
pub data CategoryBand { key category: Category, band: Band }
pub data Ribbon { line: Int, category: CategoryId, from: Band, to: Band }

pub data Flow {
  height: F64,
  accounts: List<AccountBand> = [],
  categories: List<CategoryBand> = [],
  ribbons: List<Ribbon> = [],
}

pub fn Flow.of(figures: [Figure]) -> Flow {
  postings = figures.flat_map(figure => figure.trail)
  scale = height_of_all_ribbons / max(size_of(postings), 0.01)
  accounts = Map
    .of(postings, it => (it.source.account.line, it.source.account))
    .values()
    .sorted_by(account => account.line)
  left_heights = accounts.map(account => height_of(account.balance, scale))
  right_heights = figures.map(figure => size_of(figure.trail) * scale)

  var flow = Flow { height: max(room_for(left_heights), room_for(right_heights)) }
  for i, band in spread(left_heights, flow.height) {
    flow.accounts.push(AccountBand { line: accounts[i].line, title: accounts[i].id.title(), band })
  }

  for i, band in spread(right_heights, flow.height) {
    flow.categories.push(CategoryBand { category: figures[i].category, band })
  }

  flow.add_ribbons(postings, scale)
  flow
}

// Each ribbon starts where the one before it ended, at its account and at its category.
fn Flow.add_ribbons(edit self, postings: [Posting], scale: F64) {
  var left_tops = Map.of(@accounts, it => (it.line, it.band.top))
  var right_tops = Map.of(@categories, it => (it.category.id, it.band.top))
  for posting in postings {
    (line, category) = (posting.source.account.line, posting.portion.category)
    height = height_of(posting.portion.amount, scale)
    from = take_band(edit left_tops.get_or_insert(line, 0.0), height)
    to = take_band(edit right_tops.get_or_insert(category, 0.0), height)
    @ribbons.push(Ribbon { line, category, from, to })
  }
}

fn take_band(edit top: F64, height: F64) -> Band {
  band = Band { top, height }
  top += height
  band
}

fn height_of(amount: Money, scale: F64) -> F64 { F64(amount.abs()) * scale }

fn size_of(postings: [Posting]) -> F64 { F64(postings.sum(it => it.portion.amount.abs())) }

fn room_for(heights: [F64]) -> F64 { heights.sum(height => max(height, label_height) + least_gap) }

// Spaces the bands over the whole height, and leaves a thin one room for its label.
fn spread(heights: [F64], whole: F64) -> List<Band> {
  gap = least_gap + (whole - room_for(heights)) / F64(heights.size)
  var bands = List<Band>(), top = 0.0
  for height in heights {
    slot = take_band(edit top, max(height, label_height) + gap)
    bands.push(Band { top: slot.middle() - height / 2.0, height })
  }

  bands
}
