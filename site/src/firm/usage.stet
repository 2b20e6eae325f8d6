// Which mappings name each category.
import ../books/category { CategoryId }
import ../books/chart { Chart }
import ../intake { Intake }
import ../mapping/rule_book { RuleBook }
import ../mapping/rules { Treatment }
import ../samples/samples { Sample }

// `rules` and `decisions` are this client's, and `kept_rules` are those kept for new clients.
// `is_built_in` says that a standard rule or a sample names the category.
pub data Usage {
  rules: Int = 0,
  decisions: Int = 0,
  kept_rules: Int = 0,
  is_built_in: Bool = false,
}

pub fn Usage.describe(self) -> Text {
  own = "{@rules.with_noun("rule", "rules")} and {@decisions.with_noun("decision", "decisions")}"
  if @kept_rules > 0 {
    return "{own}, and {@kept_rules.with_noun("rule", "rules")} for new clients"
  }

  if @is_built_in and @rules == 0 { "{own}, but a standard rule or a sample" } else { own }
}

// A category that no mapping names isn't in the result.
pub fn usages(chart: Chart, intake: Intake, firm_book: read RuleBook?) -> Map<CategoryId, Usage> {
  var found = Map<CategoryId, Usage>()
  for rule in intake.book.rules { note(edit found, rule.treatment, usage => usage.rules += 1) }
  for _, treatment in intake.by_hand { note(edit found, treatment, usage => usage.decisions += 1) }
  for rule in firm_book?.rules else [] {
    note(edit found, rule.treatment, usage => usage.kept_rules += 1)
  }

  // Every sample has the standard rules among its own.
  for rule in Sample.all.flat_map(sample => sample.book(chart).rules) {
    note(edit found, rule.treatment, usage => usage.is_built_in = true)
  }

  found
}

fn note(edit found: Map<CategoryId, Usage>, treatment: Treatment, count: fn(edit Usage)) {
  for id in treatment.categories() { count(edit found.get_or_insert(id, Usage {})) }
}
