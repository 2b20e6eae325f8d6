// Dividing a balance among categories by percentage, to the cent.
import json { Json }
import ../books/category { CategoryId, Successors }
import ../books/chart { Chart }
import ../books/money { Money }
import ./apportion { apportion }

pub type Percent = Decimal(2)

pub data Share { category: CategoryId, percent: Percent }
pub Share is Json

// A split that doesn't come to 100% can't be made, or read from what's saved.
pub data Split { shares: List<Share> } where is_whole(shares)
pub Split is Json

pub fn is_whole(shares: [Share]) -> Bool {
  shares.size > 0
    and shares.all(share => 0 < share.percent <= 100)
    and shares.sum(share => share.percent.units) == 100_00
}

pub fn Split.all_to(category: CategoryId) -> Split {
  Split { shares: [Share { category, percent: 100 }] }
}

// The hundredths of a percent that these shares give to a category, once they follow `successors`.
pub spec fn weight_for(category: CategoryId, shares: [Share], successors: Successors) -> Int {
  shares.sum(it => if it.category.following(successors) == category { it.percent.units } else { 0 })
}

spec fn are_distinct(shares: [Share]) -> Bool {
  every j in 0..shares.size {
    every i in 0..j { shares[i].category != shares[j].category }
  }
}

// Shares that meet become one, in the first's place.
pub fn Split.following(self, successors: Successors) -> Split {
  claim result.shares[0].category == @shares[0].category.following(successors)
  claim every share in result.shares {
    share.percent.units == weight_for(share.category, @shares, successors)
  }

  // No category comes in but a successor, none is dropped, and none has two shares.
  claim every share in result.shares {
    @shares.any(it => it.category.following(successors) == share.category)
  }

  claim every share in @shares {
    result.shares.any(it => it.category == share.category.following(successors))
  }

  claim are_distinct(result.shares)

  var shares = List<Share>()
  for done, share in @shares {
    invariant are_distinct(shares)
    invariant done == 0
      or (shares.size > 0 and shares[0].category == @shares[0].category.following(successors))
    invariant shares.size <= done and shares.all(it => 0 < it.percent <= 100)
    invariant shares.sum(it => it.percent.units) == @shares[..done].sum(it => it.percent.units)
    invariant every merged in shares {
      merged.percent.units == weight_for(merged.category, @shares[..done], successors)
    }

    invariant every earlier in @shares[..done] {
      shares.any(it => it.category == earlier.category.following(successors))
    }

    category = share.category.following(successors)
    if shares.find_where(it => it.category == category) is some(at) {
      shares[at].percent += share.percent
    } else {
      shares.push(Share { category, percent: share.percent })
    }
  }

  Split { shares }
}

pub fn Split.describe(self, chart: Chart) -> Text {
  if @shares is [only] { return chart.marked_name_of(only.category) }
  @shares
    .map(share => "{show_percent(share.percent)} {chart.marked_name_of(share.category)}")
    .join(", ")
}

// The part of one account's balance that lands in one category.
pub data Portion { category: CategoryId, percent: Percent, amount: Money }

// Each portion is rounded toward zero, and the odd cents go to those that lost the most by it.
pub fn Split.divide(self, balance: Money) -> List<Portion> {
  // No cent is lost or made up.
  claim result.sum(portion => portion.amount) == balance
  claim result.size == @shares.size and not result.is_empty()
  claim every i in 0..result.size { is_fair(result[i], @shares[i], balance) }
  claim are_odd_cents_in_order(result, balance)

  // Rounding never makes a credit out of part of a debit, or the reverse.
  claim every portion in result {
    if balance < 0 { portion.amount <= 0 } else { portion.amount >= 0 }
  }

  cents = apportion(balance.units.abs(), @shares.map(share => share.percent.units))

  var portions = List<Portion>()
  for i, share in @shares {
    amount = Money.units(if balance < 0 { -cents[i] } else { cents[i] })
    portions.push(Portion { category: share.category, percent: share.percent, amount })
  }

  portions
}

// The portion is in the share's category, and is less than a cent from its exact percentage.
pub spec fn is_fair(portion: Portion, share: Share, balance: Money) -> Bool {
  error = portion.amount.units * 100_00 - balance.units * share.percent.units
  portion.category == share.category
    and portion.percent == share.percent
    and -100_00 < error < 100_00
}

// What rounding toward zero takes from a percentage of the balance, in ten-thousandths of a cent.
spec fn loss(portion: Portion, balance: Money) -> Int {
  balance.units.abs() * portion.percent.units % 100_00
}

spec fn is_rounded_up(portion: Portion, balance: Money) -> Bool {
  portion.amount.units.abs() * 100_00 > balance.units.abs() * portion.percent.units
}

// No portion has an odd cent while another goes without that lost more, or as much and is earlier.
spec fn are_odd_cents_in_order(portions: [Portion], balance: Money) -> Bool {
  every i, served in portions {
    every j, other in portions {
      if is_rounded_up(served, balance) and not is_rounded_up(other, balance) {
        loss(served, balance) > loss(other, balance)
          or (loss(served, balance) == loss(other, balance) and i < j)
      }
    }
  }
}

// Whether this portion of `balance` was given one of the cents that rounding left over.
pub fn Portion.has_odd_cent(self, balance: Money) -> Bool {
  claim every share: Share {
    if 0 < share.percent <= 100 and is_fair(self, share, balance) {
      result == is_rounded_up(self, balance)
    }
  }

  balance.mul_div(@percent.units, 100_00, :down) != @amount
}

pub fn show_percent(percent: Percent) -> Text { "{"{percent}".without_trailing_zeros()}%" }
