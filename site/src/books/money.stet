// Amounts of money. Wherever one is called a balance, a debit is positive and a credit is negative.

pub type Money = Decimal(2)

pub table Side | label: Str | title: Str | mark: Str {
  debit        | "debit"    | "Debit"    | "Dr"
  credit       | "credit"   | "Credit"   | "Cr"
}

pub fn Side.opposite(self) -> Side {
  if self == :debit { :credit } else { :debit }
}

// The balance of an account that has `amount` on this side.
pub fn Side.balance(self, amount: Money) -> Money {
  if self == :debit { amount } else { -amount }
}

// What a balance puts in this side's column, or none if it belongs in the other. Zero is a debit.
pub fn Side.part_of(self, balance: Money) -> Money? {
  claim if self == :debit {
    (result is none) == (balance < 0)
  } else {
    (result is none) == (balance >= 0)
  }

  claim if result is some(amount) { amount.units == balance.units.abs() }

  if side_of(balance) == self { balance.abs() } else { none }
}

pub fn side_of(balance: Money) -> Side {
  if balance < 0 { :credit } else { :debit }
}

pub fn show(amount: Money) -> Text { "{amount}".with_commas() }

// Writes a balance as in "1,250.00 Cr".
pub fn show_balance(balance: Money) -> Text {
  if balance == 0 { "0.00" } else { "{show(balance.abs())} {side_of(balance).mark}" }
}

// How finely the balances are given.
pub type Precision = cents | whole_units

pub spec fn rounded_cents(precision: Precision, amount: Money) -> Int {
  size = (amount.units.abs() + 50) / 100 * 100
  if precision == :cents { amount.units } else if amount < 0 { -size } else { size }
}

// A half goes up in size, for debits and credits alike.
pub fn Precision.round(self, amount: Money) -> Money {
  claim result.units == rounded_cents(self, amount)
  claim (result.units - amount.units).abs() <= 50

  if self == :cents { return amount }
  amount.round(0, :half_up) else panic("no sheet adds up to the largest amount")
}

// Writes an amount that's been rounded to this precision, with no commas.
pub fn Precision.write(self, amount: Money) -> Text {
  require self == :cents or amount.units % 100 == 0

  if self == :cents { "{amount}" } else { "{amount.units / 100}" }
}

pub fn Precision.show(self, amount: Money) -> Text { @write(amount).with_commas() }

// The foot of a trial balance.
pub data Totals { debits: Money, credits: Money }

pub spec fn are_totals_of(totals: Totals, balances: [Money]) -> Bool {
  totals.debits.units == balances.sum(balance => max(balance.units, 0))
    and totals.credits.units == balances.sum(balance => max(-balance.units, 0))
}

pub fn Totals.of(balances: [Money]) -> Totals {
  claim are_totals_of(result, balances)
  claim result.debits >= 0 and result.credits >= 0
  claim result.debits - result.credits == balances.sum(balance => balance)

  var debits: Money = 0, credits: Money = 0
  for balance in balances {
    if balance < 0 { credits -= balance } else { debits += balance }
  }

  Totals { debits, credits }
}

pub fn Totals.difference(self) -> Money { @debits - @credits }

pub fn Totals.is_balanced(self) -> Bool { @debits == @credits }

pub fn Totals.verdict(self, precision: Precision = :cents) -> Text {
  claim result.starts_with(if @debits == @credits { "In balance" } else { "Out of balance" })

  gap = precision.show(@difference().abs())
  if @debits > @credits { return "Out of balance: debits exceed credits by {gap}" }
  if @credits > @debits { return "Out of balance: credits exceed debits by {gap}" }
  "In balance: debits equal credits"
}
