// Draws rules, and works out where they put an account by README.md's words alone. This is slow and
// plain, and must share no code with mapping/.
import random { Rng }
import ../books/category { Category, CategoryId }
import ../mapping/rules { Pattern, Rank, Rule, Treatment }
import ../mapping/split { Percent, Share, Split }
import ./books { Held, Kind, pick }

// There are few, so that accounts often meet in one. Each section has one, and both sides are here.
const categories: List<CategoryId> = [
  :cash, :accumulated_depreciation, :overdraft, :capital, :revenue, :cost_of_sales, :occupancy,
]

const keywords: List<Text> = [
  "bank", "cafe", "rent", "sales", "sales tax", "tax", "fee", "payable", "owners draw", "4417",
  "pay",
]

// Percentages are in hundredths, and are often equal, so that odd cents have to break ties.
pub fn draw_treatment(edit rng: Rng) -> Treatment {
  odd = rng.between(1, 9999)
  parts: List<List<Int>> = [
    [100_00],
    [100_00],
    [50_00, 50_00],
    [odd, 100_00 - odd],
    [33_33, 33_34, 33_33],
    [25_00, 25_00, 25_00, 25_00],
  ]
  weights = pick(edit rng, parts)
  chosen = rng.sample(categories, weights.size)
  shares = List.filled_by(weights.size, i => Share {
    category: chosen[i],
    percent: Percent.units(weights[i]),
  })

  when_negative: CategoryId? = if rng.chance(0.5) { pick(edit rng, categories) } else { none }
  Treatment { split: Split { shares }, when_negative }
}

// A range ends at an account's number, or just beside it.
fn draw_pattern(edit rng: Rng) -> Pattern {
  if rng.chance(0.6) {
    return :keywords(rng.sample(keywords, pick(edit rng, [Size(1), 2, 3])))
  }

  one = pick(edit rng, Kind.all).number + rng.between(-1, 1)
  other = pick(edit rng, Kind.all).number + rng.between(-1, 1)
  :range(min(one, other), max(one, other))
}

pub fn draw_rules(edit rng: Rng) -> List<Rule> {
  var drawn = List<Rule>()
  for id in 1..=rng.below(10) {
    pattern = draw_pattern(edit rng)
    rank = Rank(rng.between(1, 5))
    drawn.push(Rule { id, pattern, rank, treatment: draw_treatment(edit rng) })
  }

  drawn
}

fn has_keyword(name: Str, keyword: Str) -> Bool {
  words = name.words().list()
  for first in 0..words.size {
    for last in first..words.size {
      run = words[first..last + 1].join(" ")
      if run == keyword or run == "{keyword}s" or run == "{keyword}es" { return true }
    }
  }

  false
}

fn find(listed: [Category], id: CategoryId) -> Category {
  listed.first_where(category => category.id == id) else panic("it's listed")
}

pub fn names_only(listed: [Category], treatment: Treatment) -> Bool {
  ids = listed.map(category => category.id)
  treatment.split.shares.all(share => ids.has(share.category))
    and ids.has(treatment.when_negative else ids[0])
}

// Each section has a letter.
const letters_by_thousand: List<Text> = ["", "A", "L", "Q", "R", "X", "X", "RX", "RX", "RX"]

// The rule that places the account, or none if it waits.
pub fn winner(
  drawn: [Rule],
  name: Str,
  number: Int?,
  cents: Int,
  checks_numbers: Bool,
  listed: [Category],
) -> Rule? {
  matching = drawn.filter(rule => match rule.pattern {
    :range(first, last) => number is some(it) and it >= first and it <= last
    :keywords(words) => words.any(keyword => has_keyword(name, keyword))
  })

  [rule] = matching.filter(one => matching.all(other => one.rank <= other.rank)) else return none
  if not names_only(listed, rule.treatment) { return none }
  if rule.pattern is :range(_, _) or rule.rank == 1 { return rule }

  first = find(listed, rule.treatment.split.shares[0].category)
  letter = "ALQRX"[Int(first.section)]
  if checks_numbers and number is some(it) and not letters_by_thousand[it / 1000].has(letter) {
    return none
  }

  is_negative = cents * (if first.side == :debit { 1 } else { -1 }) < 0
  if is_negative and letter != 'Q' and rule.treatment.when_negative is none { none } else { rule }
}

pub data Piece {
  category: CategoryId,
  weight: Int,
  cents: Int,
  is_moved: Bool = false,
  is_odd: Bool = false,
}

pub fn pieces(treatment: Treatment, cents: Int, listed: [Category]) -> List<Piece> {
  shares = treatment.split.shares
  is_negative = if find(listed, shares[0].category).side == :debit { cents < 0 } else { cents > 0 }
  if is_negative and treatment.when_negative is some(category) {
    return [Piece { category, weight: 100_00, cents, is_moved: true }]
  }

  var found = shares.map(share => Piece {
    category: share.category,
    weight: share.percent.units,
    cents: cents * share.percent.units / 100_00,
  })

  queue =
    List.filled_by(found.size, i => i).sorted_by(i => -(cents.abs() * found[i].weight % 100_00))
  for i in queue[..(cents - found.sum(piece => piece.cents)).abs()] {
    found[i].cents += if cents < 0 { -1 } else { 1 }
    found[i].is_odd = true
  }

  found
}
