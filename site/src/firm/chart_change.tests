import ../books/category { CategoryId }
import ../mapping/rules { Treatment }
import ../samples/samples { Sample }
import ./usage { Usage }

const till = AccountId { number: "", name: "Till" }

data Firm { chart: Chart, intake: Intake, book: RuleBook? }

fn new_firm() -> Firm {
  var intake = Intake(RuleBook.standard())
  intake.map_by_hand([till], Treatment { ..Treatment.all_to(:cash), when_negative: :cash })
  Firm { chart: Chart.standard(), intake, book: RuleBook.standard() }
}

fn Firm.remove(edit self, id: CategoryId, successor: CategoryId?) {
  var change = ChartChange { categories: @chart.categories_without(id) }
  if successor is some(chosen) { change.answers[id] = chosen }
  change.apply(edit @chart, edit @intake, edit @book)
}

fn Firm.add(edit self, code: Str, label: Str) -> CategoryId {
  category = Category { id: @chart.new_id(), code, label, section: :assets, side: :debit }
  ChartChange { categories: @chart.categories_with(category) }.apply(
    edit @chart,
    edit @intake,
    edit @book,
  )
  category.id
}

// What the decision, and then the rule for "cash" in each set of rules, would do with a debit.
fn Firm.cash_goes_to(self) -> List<Text> {
  books = [@intake.book, @book else RuleBook {}, Sample.bakery.book(@chart)]
  treatments = @intake.by_hand.values() + books.map(book => book.rules[12].treatment)
  treatments.map(treatment => treatment.split.describe(@chart))
}

test "every mapping follows a successor, and then that one's successor" {
  var firm = new_firm()
  firm.remove(:cash, :inventory)
  expect firm.cash_goes_to() == List.filled(4, "Inventory")
  firm.remove(:inventory, :prepaid)
  expect firm.cash_goes_to() == List.filled(4, "Prepaids and advances")
  expect firm.intake.by_hand.get(till)?.when_negative == :prepaid
  expect firm.chart.missing.is_empty()
}

test "a missing category is kept until it's given a successor, and its namesake doesn't take over" {
  var firm = new_firm()
  bank = firm.add("1", "Bank")
  firm.remove(:cash, bank)
  firm.remove(bank, none)
  namesake = firm.add("1", "Bank")
  expect firm.cash_goes_to() == List.filled(4, "Bank (missing)")

  firm.remove(bank, namesake)
  expect firm.cash_goes_to() == List.filled(4, "Bank") and firm.chart.missing.is_empty()
}

test "a missing category that nothing names is forgotten, and its id isn't given out again" {
  var firm = new_firm()
  unused = firm.add("1", "Unused")
  firm.remove(unused, none)
  expect firm.chart.missing.is_empty() and firm.add("1", "Unused") != unused
}

test "a mapping counts once for each category that it names" {
  firm = new_firm()
  named = usages(firm.chart, firm.intake, firm.book)
  expect named.get(:cash) == Usage { rules: 2, decisions: 1, kept_rules: 2, is_built_in: true }
  expect named.get(:overdraft)?.describe() == "2 rules and 0 decisions, and 2 rules for new clients"
  expect named.get(:short_term_debt) == Usage { is_built_in: true }
  expect not named.has(:other_assets)
}
