// A treatment while it's being filled in, when it may not make sense yet.
import ../books/category { CategoryId }
import ../books/chart { Chart }
import ./rules { Treatment }
import ./split { Percent, Share, Split, is_whole, show_percent }

// What's wrong with a form, in words for the accountant.
pub data Mistake { message: Text }

pub data ShareDraft { category: CategoryId? = none, percent: Text = "100" }

pub data TreatmentDraft {
  shares: List<ShareDraft> = [ShareDraft {}],
  moves_when_negative: Bool = false,
  when_negative: CategoryId? = none,
}

pub fn TreatmentDraft.of(treatment: Treatment) -> TreatmentDraft {
  TreatmentDraft {
    shares: treatment.split.shares.map(share => ShareDraft {
      category: share.category,
      percent: as_typed(share.percent),
    }),
    moves_when_negative: treatment.when_negative is not none,
    when_negative: treatment.when_negative,
  }
}

// A new share takes what's left of the 100%, or else half of the last share.
pub fn TreatmentDraft.add_share(edit self) {
  var left: Percent = 100 - @shares.filter_map(share => read_percent(share.percent)).sum(it => it)
  last = @shares.size - 1
  if left == 0 and read_percent(@shares[last].percent) is some(percent) {
    left = percent.div(2, :down)
    @shares[last].percent = as_typed(percent - left)
  }

  @shares.push(ShareDraft { percent: if left > 0 { as_typed(left) } else { "" } })
}

pub fn TreatmentDraft.remove_share(edit self, index: Int) {
  _ = @shares.remove(index)
  if @shares.size == 1 { @shares[0].percent = "100" }
}

pub fn TreatmentDraft.finish(self) -> Treatment {
  shares = @shares.map(share => Share {
    category: share.category else fail Mistake { message: "Choose a category." },
    percent: read_percent(share.percent)
      else fail Mistake { message: "Give each share a percentage from 0.01 to 100." },
  })

  if Set.of(shares.map(share => share.category)).size < shares.size {
    fail Mistake { message: "A category can only have one share." }
  }

  if not is_whole(shares) {
    total = show_percent(shares.sum(share => share.percent))
    fail Mistake { message: "The shares come to {total}, and have to come to 100%." }
  }

  if not @moves_when_negative { return Treatment { split: Split { shares } } }
  if @when_negative is none {
    fail Mistake { message: "Choose where a negative balance goes." }
  }

  Treatment { split: Split { shares }, when_negative: @when_negative }
}

pub fn TreatmentDraft.mistake(self, chart: Chart) -> Text? {
  treatment = @finish() catch mistake { return mistake.message }
  if treatment.is_charted(chart) { none } else { "This names {treatment.name_missing(chart)}." }
}

fn read_percent(typed: Str) -> Percent? {
  percent = try Percent.read(typed.trim().trim_suffix("%").trim().replace(",", "."))
  if 0 < percent <= 100 { percent } else { none }
}

fn as_typed(percent: Percent) -> Text { "{percent}".without_trailing_zeros() }
