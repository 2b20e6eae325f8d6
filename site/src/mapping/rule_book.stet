// A list of rules, and the one that a firm starts with.
import json { Json }
import ../books/account { plain_words }
import ../books/category { CategoryId, Successors, standard_categories }
import ../books/chart { Chart }
import ./rules { Pattern, Rank, Rule, Treatment }

// A trail cites a rule by its id, so a deleted rule's id isn't given out again.
pub data RuleBook { rules: List<Rule> = [], next_id: Int = 1 }
pub RuleBook is Json

// Ids start at 1, so this stands for a rule that isn't in a book, until `save` gives it its own.
pub const unsaved_id = 0

pub fn RuleBook.add(edit self, pattern: Pattern, rank: Rank, treatment: Treatment) {
  @rules.push(Rule { id: @next_id, pattern, rank, treatment })
  @next_id += 1
}

// Replaces the rule that has the same id. If there's none, the rule is added under a new id.
pub fn RuleBook.save(edit self, rule: Rule) {
  if @rules.find_where(other => other.id == rule.id) is some(at) {
    @rules[at] = rule
  } else {
    @add(rule.pattern, rule.rank, rule.treatment)
  }
}

pub fn RuleBook.remove(edit self, id: Int) { @rules.retain(rule => rule.id != id) }

pub fn RuleBook.following(self, successors: Successors) -> RuleBook {
  claim result.next_id == @next_id and result.rules.size == @rules.size
  claim every i, rule in @rules {
    result.rules[i] == Rule { ..rule, treatment: rule.treatment.following(successors) }
  }

  RuleBook {
    ..self,
    rules: @rules.map(rule => Rule { ..rule, treatment: rule.treatment.following(successors) }),
  }
}

// Phrases outrank single words, which outrank number ranges, since every client numbers its
// accounts in its own way. Rank 1 is left free for the rules that are written for one client.
pub fn RuleBook.standard() -> RuleBook {
  var book = RuleBook {}
  ids = standard_categories.map(category => category.id)
  for category in ids { book.add_keywords(phrases(category), 2, category) }
  for category in ids { book.add_keywords(words(category), 3, category) }
  book.add(:range(1000, 1099), 4, usual_treatment(:cash))
  book.add(:range(1500, 1799), 4, usual_treatment(:fixed_assets))
  book.add(:range(4000, 4999), 4, usual_treatment(:revenue))
  book.add(:range(5000, 5999), 4, usual_treatment(:cost_of_sales))

  // An allowance is a credit that offsets the receivables, so it doesn't move as they would.
  allowances: Pattern = :keywords(["allowance for doubtful", "allowance for bad debt"])
  book.add(allowances, 2, Treatment.all_to(:receivables))
  book
}

// The standard rules, with a successor in place of each standard category that has left the chart.
pub fn RuleBook.standard_for(chart: Chart) -> RuleBook {
  RuleBook.standard().following(chart.successors)
}

fn RuleBook.add_keywords(edit self, listed: Str, rank: Rank, category: CategoryId) {
  if listed.is_empty() { return }
  @add(:keywords(listed.split(',').list().map(plain_words)), rank, usual_treatment(category))
}

fn usual_treatment(category: CategoryId) -> Treatment {
  Treatment { ..Treatment.all_to(category), when_negative: counterpart(category) }
}

// Where a negative balance in this category usually belongs.
table counterpart(category: CategoryId) -> CategoryId? {
  :cash           => :overdraft
  :receivables    => :customer_deposits
  :payables       => :prepaid
  :tax_payable    => :tax_receivable
  :tax_receivable => :tax_payable
  else            => none
}

table phrases(category: CategoryId) -> Str {
  :prepaid                  => "prepaid, prepayment"
  :tax_receivable           => "tax receivable, taxes receivable"
  :accumulated_depreciation => "accumulated depreciation, accumulated amortization"
  :accrued                  => "accrued, accrual, wages payable, salaries payable, interest payable"
  :tax_payable              => "sales tax, tax payable, taxes payable, vat"
  :customer_deposits        => "customer deposit, unearned, deferred revenue"
  :long_term_debt           => "note payable, notes payable, loan payable, bank loan"
  :returns                  => "sales return, sales discount"
  :other_income             => "interest income, interest earned, other income"
  :cost_of_sales            => "cost of sales, cost of goods, cogs"
  :payroll                  => "payroll tax, payroll expense"
  :interest                 => "bank fee, bank charge, merchant fee, card fee, loan interest"
  else                      => ""
}

table words(category: CategoryId) -> Str {
  :cash              => "cash, checking, savings, bank"
  :receivables       => "receivable, debtor"
  :inventory         => "inventory"
  :fixed_assets      => "equipment, furniture, machinery"
  :payables          => "payable, creditor"
  :credit_cards      => "credit card, visa, mastercard, amex"
  :long_term_debt    => "loan, mortgage"
  :capital           => "capital, common stock"
  :retained_earnings => "retained"
  :distributions     => "draw, drawing, distributions"
  :revenue           => "sales, revenue"
  :returns           => "refund, discount"
  :payroll           => "wage, salary, salaries, benefit"
  :occupancy         => "rent, utilities, electricity"
  :marketing         => "advertising, marketing"
  :professional_fees => "legal, accounting, audit"
  :insurance         => "insurance"
  :travel            => "travel, fuel, mileage, van"
  :repairs           => "repair, maintenance"
  :office            => "office, software, postage, telephone"
  :depreciation      => "depreciation, amortization"
  :interest          => "interest"
  :taxes             => "tax, license, permit"
  else               => ""
}
