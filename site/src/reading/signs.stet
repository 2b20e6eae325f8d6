// The ways that clients write credits, and which of them a sheet most likely uses.
import json { Json }
import ../books/account { Account, AccountId }
import ../books/money { Money, Side, Totals, are_totals_of, side_of }
import ./entry { Entry }
import ./usual_side { contra_side, usual_side }

pub table Convention | label: Str {
  columns            | "Credits have their own column"
  negative_column    | "Credits are negative, in their own column"
  marked_credits     | "Credits are marked Cr"
  marked_debits      | "Only debits are marked"
  reversible_marks   | "A minus reverses the mark"
  negative_credits   | "Credits are negative"
  negative_debits    | "Debits are negative"
  natural            | "The kind of account decides"
}

pub Convention is Json

pub table explain(convention: Convention) -> Str {
  :columns          => "A minus moves an amount to the other side."
  :negative_column  => "The two columns add up to zero."
  :marked_credits   => "An amount with no mark is a debit, unless it's negative."
  :marked_debits    => "An amount with no mark is a credit, unless it's negative."
  :reversible_marks => "The mark is the account's normal side, so -50 Dr is a credit."
  :negative_credits => "A minus or parentheses mean a credit."
  :negative_debits  => "A minus or parentheses mean a debit."
  :natural          => "Assets and expenses are debits, and the rest are credits."
}

pub fn Convention.uses_two_columns(self) -> Bool { self is :columns | :negative_column }

// Whether a lone amount is a credit, as `explain` tells the accountant.
spec fn is_credit(convention: Convention, entry: Entry, chosen: Side?) -> Bool {
  has_minus = entry.stated.amount < 0
  if entry.stated.mark is some(mark) {
    return (mark == :credit) != (has_minus and convention == :reversible_marks)
  }

  if convention is :marked_debits | :negative_debits { return not has_minus }
  if convention != :natural { return has_minus }
  if chosen is some(side) { return side == :credit }
  if contra_side(entry.id) is some(side) { return side == :credit }
  (usual_side(entry.id, entry.kind) == :credit) != has_minus
}

// `chosen` is a side that the accountant picked, which only counts where the sheet doesn't say.
pub fn Convention.balance(self, entry: Entry, chosen: Side?) -> Money {
  // A convention decides a lone amount's side, and never its size.
  claim @uses_two_columns() and entry.stated.credit != 0
    or result == entry.stated.amount
    or result == -entry.stated.amount

  claim if not @uses_two_columns() and entry.stated.amount != 0 {
    (result < 0) == is_credit(self, entry, chosen)
  }

  // The debit column always adds to the debits, and both columns count.
  claim if self == :columns {
    result.units == entry.stated.amount.units - entry.stated.credit.units
  }

  claim if self == :negative_column {
    result.units == entry.stated.amount.units + entry.stated.credit.units
  }

  // Whatever is confirmed or picked, a plain "50 Cr" is never a debit, nor "50 Dr" a credit.
  claim if not @uses_two_columns() and entry.stated.amount > 0 and entry.stated.mark is some(mark) {
    (result < 0) == (mark == :credit)
  }

  amount = entry.stated.amount
  match (self, entry.stated.mark) {
    (:columns, _) => amount - entry.stated.credit
    (:negative_column, _) => amount + entry.stated.credit
    (:reversible_marks, some(mark)) => mark.balance(amount)
    (_, some(mark)) => mark.balance(amount.abs())
    (:marked_credits | :reversible_marks | :negative_credits, none) => amount
    (:marked_debits | :negative_debits, none) => -amount
    (:natural, none) => (chosen else natural_side(entry)).balance(amount.abs())
  }
}

// Clients write a contra account with a minus or without one, and mean the same by both.
fn natural_side(entry: Entry) -> Side {
  usual = usual_side(entry.id, entry.kind)
  if entry.stated.amount < 0 and contra_side(entry.id) is none { usual.opposite() } else { usual }
}

pub fn Convention.accounts(self, entries: [Entry], sides: Map<AccountId, Side>) -> List<Account> {
  claim result.size == entries.size
  claim every i in 0..entries.size {
    result[i].id == entries[i].id
      and result[i].line == entries[i].line
      and result[i].balance == @balance(entries[i], sides.get(entries[i].id))
  }

  entries.map(entry => Account {
    id: entry.id,
    line: entry.line,
    balance: @balance(entry, sides.get(entry.id)),
  })
}

// What a sheet comes to under one convention. `as_usual` counts the accounts on their usual side.
pub data Trial { key convention: Convention, totals: Totals, as_usual: Int }

// Tries each convention that could apply, and lists the likeliest first. Swapping every sign leaves
// a sheet just as balanced, so the accounts' usual sides settle that.
pub fn try_conventions(
  entries: [Entry],
  has_two_columns: Bool,
  sides: Map<AccountId, Side>,
) -> List<Trial> {
  // There's always one to confirm, and none that would ignore a column of credits.
  claim not result.is_empty()
  claim every trial in result { trial.convention.uses_two_columns() == has_two_columns }

  // Each is shown with the totals that it really gives.
  claim every trial in result {
    are_totals_of(trial.totals, trial.convention.accounts(entries, sides).map(it => it.balance))
  }

  usual_sides = entries.map(entry => usual_side(entry.id, entry.kind))

  var trials = List<Trial>()
  for convention in candidates(entries, has_two_columns) {
    balances = convention.accounts(entries, sides).map(account => account.balance)
    var as_usual = 0
    for i, balance in balances {
      if balance == 0 or side_of(balance) == usual_sides[i] { as_usual += 1 }
    }

    trials.push(Trial { convention, totals: Totals.of(balances), as_usual })
  }

  trials.sorted_by(trial => (trial.totals.difference().abs(), -trial.as_usual))
}

fn candidates(entries: [Entry], has_two_columns: Bool) -> List<Convention> {
  if has_two_columns { return [:columns, :negative_column] }

  marked = entries.filter(entry => entry.stated.mark is not none)
  if marked.is_empty() { return [:negative_credits, :negative_debits, :natural] }

  var conventions: List<Convention> = [:marked_credits]
  if marked.any(entry => entry.stated.amount < 0) { conventions.push(:reversible_marks) }
  if marked.size < entries.size { conventions.extend([:marked_debits, :natural]) }
  conventions
}
