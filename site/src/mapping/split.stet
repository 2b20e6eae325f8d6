// Dividing a balance among categories by percentage, to the cent.
import json { Json }
import ../books/chart { Category }
import ../books/money { Money }

pub type Percent = Decimal(2)

pub data Share { category: Category, percent: Percent }
pub Share is Json

// A split that doesn't come to 100% can't be made, or read from what's saved.
pub data Split { shares: List<Share> } where is_whole(shares)
pub Split is Json

pub fn is_whole(shares: [Share]) -> Bool {
  shares.size > 0
    and shares.all(share => 0 < share.percent <= 100)
    and shares.sum(share => share.percent.units) == 100_00
}

pub fn Split.all_to(category: Category) -> Split {
  Split { shares: [Share { category, percent: 100 }] }
}

pub fn Split.describe(self) -> Text {
  if @shares is [only] { return only.category.label }
  @shares.map(share => "{show_percent(share.percent)} {share.category.label}").join(", ")
}

// The part of one account's balance that lands in one category.
pub data Portion { category: Category, percent: Percent, amount: Money }

// Each portion is rounded toward zero, and the odd cents go to those that lost the most by it.
pub fn Split.divide(self, balance: Money) -> List<Portion> {
  // No cent is lost or made up.
  claim result.sum(portion => portion.amount) == balance
  claim result.size == @shares.size and not result.is_empty()
  claim every i in 0..result.size { is_fair(result[i], @shares[i], balance) }

  amounts = balance.split_by_weights(@shares.map(share => share.percent.units))
    else panic("a split's percentages are positive")

  var portions = List<Portion>()
  for i, share in @shares {
    portions.push(Portion { category: share.category, percent: share.percent, amount: amounts[i] })
  }

  portions
}

// The portion is in the share's category, and is less than a cent from its exact percentage.
pub spec fn is_fair(portion: Portion, share: Share, balance: Money) -> Bool {
  error = portion.amount.units * 100_00 - balance.units * share.percent.units
  portion.category == share.category
    and portion.percent == share.percent
    and -100_00 < error < 100_00
}

// Whether this portion of `balance` was given one of the cents that rounding left over.
pub fn Portion.has_odd_cent(self, balance: Money) -> Bool {
  balance.mul_div(@percent.units, 100_00, :down) != @amount
}

pub fn show_percent(percent: Percent) -> Text { "{"{percent}".without_trailing_zeros()}%" }
