// The ways that clients write credits, and which of them a sheet most likely uses.
import json { Json }
import ../books/account { Account, AccountId }
import ../books/money { Money, Side, Totals, side_of }
import ./entry { Entry }
import ./usual_side { contra_side, usual_side }

pub table Convention | label: Str {
  columns            | "Credits have their own column"
  negative_column    | "Credits are negative, in their own column"
  marked_credits     | "Credits are marked Cr"
  marked_debits      | "Only debits are marked"
  reversible_marks   | "A minus reverses the mark"
  negative_credits   | "Credits are negative"
  negative_debits    | "Debits are negative"
  natural            | "The kind of account decides"
}

pub Convention is Json

pub table explain(convention: Convention) -> Str {
  :columns          => "A minus moves an amount to the other side."
  :negative_column  => "The two columns add up to zero."
  :marked_credits   => "An amount with no mark is a debit, unless it's negative."
  :marked_debits    => "An amount with no mark is a credit, unless it's negative."
  :reversible_marks => "The mark is the account's normal side, so -50 Dr is a credit."
  :negative_credits => "A minus or parentheses mean a credit."
  :negative_debits  => "A minus or parentheses mean a debit."
  :natural          => "Assets and expenses are debits, and the rest are credits."
}

pub fn Convention.uses_two_columns(self) -> Bool { self is :columns | :negative_column }

// `chosen` is a side that the accountant picked, which only counts where the sheet doesn't say.
pub fn Convention.balance(self, entry: Entry, chosen: Side?) -> Money {
  // A convention decides a lone amount's side, and never its size.
  claim @uses_two_columns() and entry.stated.credit != 0
    or result == entry.stated.amount
    or result == -entry.stated.amount
  claim if @uses_two_columns() and entry.stated.amount == 0 {
    result == entry.stated.credit or result == -entry.stated.credit
  }

  amount = entry.stated.amount
  match (self, entry.stated.mark) {
    (:columns, _) => amount - entry.stated.credit
    (:negative_column, _) => amount + entry.stated.credit
    (:reversible_marks, some(mark)) => mark.balance(amount)
    (_, some(mark)) => mark.balance(amount.abs())
    (:marked_credits | :reversible_marks | :negative_credits, none) => amount
    (:marked_debits | :negative_debits, none) => -amount
    (:natural, none) => (chosen else natural_side(entry)).balance(amount.abs())
  }
}

// Clients write a contra account with a minus or without one, and mean the same by both.
fn natural_side(entry: Entry) -> Side {
  usual = usual_side(entry.id, entry.kind)
  if entry.stated.amount < 0 and contra_side(entry.id) is none { usual.opposite() } else { usual }
}

pub fn Convention.accounts(self, entries: [Entry], sides: Map<AccountId, Side>) -> List<Account> {
  claim result.size == entries.size
  claim every i in 0..entries.size {
    result[i].id == entries[i].id and result[i].line == entries[i].line
  }

  entries.map(entry => Account {
    id: entry.id,
    line: entry.line,
    balance: @balance(entry, sides.get(entry.id)),
  })
}

// What a sheet comes to under one convention. `as_usual` counts the accounts on their usual side.
pub data Trial { key convention: Convention, totals: Totals, as_usual: Int }

// Tries each convention that could apply, and lists the likeliest first. Swapping every sign leaves
// a sheet just as balanced, so the accounts' usual sides settle that.
pub fn try_conventions(
  entries: [Entry],
  has_two_columns: Bool,
  sides: Map<AccountId, Side>,
) -> List<Trial> {
  usual_sides = entries.map(entry => usual_side(entry.id, entry.kind))

  var trials = List<Trial>()
  for convention in candidates(entries, has_two_columns) {
    balances = convention.accounts(entries, sides).map(account => account.balance)
    var as_usual = 0
    for i, balance in balances {
      if balance == 0 or side_of(balance) == usual_sides[i] { as_usual += 1 }
    }

    trials.push(Trial { convention, totals: Totals.of(balances), as_usual })
  }

  trials.sorted_by(trial => (trial.totals.difference().abs(), -trial.as_usual))
}

fn candidates(entries: [Entry], has_two_columns: Bool) -> List<Convention> {
  if has_two_columns { return [:columns, :negative_column] }

  marked = entries.filter(entry => entry.stated.mark is not none)
  if marked.is_empty() { return [:negative_credits, :negative_debits, :natural] }

  var conventions: List<Convention> = [:marked_credits]
  if marked.any(entry => entry.stated.amount < 0) { conventions.push(:reversible_marks) }
  if marked.size < entries.size { conventions.extend([:marked_debits, :natural]) }
  conventions
}
