// Who decides where an account goes: the accountant, one rule, or nobody yet.
import ../books/category { Successors }
import ../books/chart { Chart }
import ../books/money { Money }
import ./rule_book { RuleBook }
import ./rules { Objection, Rule, Subject, Treatment }

// A rule is held back if it would win, but goes against the account's number or its balance, or
// names a missing category. A mapping by hand that names one is stranded.
pub type Decision =
  | by_hand(Treatment)
  | stranded(Treatment)
  | by_rule(Rule)
  | held_back(Rule, Objection)
  | tied(List<Rule>)
  | unclaimed

// This is none while the account waits.
pub fn Decision.treatment(self) -> Treatment? {
  claim (result is none) == (self is :stranded(_) | :held_back(_, _) | :tied(_) | :unclaimed)
  claim if self is :by_hand(treatment) { result == treatment }
  claim if self is :by_rule(rule) { result == rule.treatment }

  match self {
    :by_hand(treatment) => treatment
    :by_rule(rule) => rule.treatment
    :stranded(_) | :held_back(_, _) | :tied(_) | :unclaimed => none
  }
}

pub fn claimants(rules: [Rule], subject: Subject) -> List<Rule> {
  rules.filter(rule => rule.pattern.matches(subject))
}

// The rule claims the account, and no rule of a stronger rank does.
spec fn leads(rule: Rule, rules: [Rule], subject: Subject) -> Bool {
  rule.pattern.matches(subject) and every other in rules {
    not other.pattern.matches(subject) or other.rank >= rule.rank
  }
}

pub fn decide(
  subject: Subject,
  balance: Money,
  rules: [Rule],
  by_hand: read Treatment?,
  chart: Chart,
) -> Decision {
  spec leaders = rules.filter(rule => leads(rule, rules, subject))
  claim match result {
    :by_hand(treatment) => by_hand == treatment and treatment.is_charted(chart)
    :stranded(treatment) => by_hand == treatment and not treatment.is_charted(chart)
    :by_rule(rule) => by_hand is none
      and leaders == [rule]
      and rule.objection(subject.suggestion, balance, chart) is none
    :held_back(rule, objection) => by_hand is none
      and leaders == [rule]
      and rule.objection(subject.suggestion, balance, chart) == objection
    :tied(rivals) => by_hand is none and leaders == rivals and rivals.size >= 2
    :unclaimed => by_hand is none and every rule in rules { not rule.pattern.matches(subject) }
  }

  // No rule ever wins by coming first, or while another has as good a claim.
  claim if result is :by_rule(winner) {
    rules.count(rule => rule.pattern.matches(subject) and rule.rank <= winner.rank) == 1
  }

  if by_hand is some(treatment) {
    return if treatment.is_charted(chart) { :by_hand(treatment) } else { :stranded(treatment) }
  }

  strongest = claimants(rules, subject).min_by(rule => rule.rank)?.rank else return :unclaimed
  rivals = rules.filter(rule => rule.rank == strongest and rule.pattern.matches(subject))
  prove identical(rivals, leaders)
  if rivals.size > 1 { return :tied(rivals) }
  if rivals[0].objection(subject.suggestion, balance, chart) is some(objection) {
    return :held_back(rivals[0], objection)
  }

  :by_rule(rivals[0])
}

spec fn following(rule: Rule, successors: Successors) -> Rule {
  Rule { ..rule, treatment: rule.treatment.following(successors) }
}

// Changing the chart never hands an account to another rule, or takes it out of a tie or the
// accountant's hands. It follows its own mapping, or waits.
pub proof fn keeps_its_mapping(
  subject: Subject,
  balance: Money,
  book: RuleBook,
  by_hand: Treatment?,
  charts: (Chart, Chart),
  successors: Successors,
) {
  spec was = decide(subject, balance, book.rules, by_hand, charts.0)
  spec now = decide(
    subject,
    balance,
    book.following(successors).rules,
    by_hand.map(it => it.following(successors)),
    charts.1,
  )
  claim match now {
    :by_hand(treatment) =>
      was is :by_hand(own) | :stranded(own) and treatment == own.following(successors)
    :by_rule(rule) => was is :by_rule(own) | :held_back(own, _)
      and rule.id == own.id
      and rule.treatment == own.treatment.following(successors)
    else => true
  }

  spec moved = book.following(successors).rules
  prove moved == book.rules.map(rule => following(rule, successors))
  prove every rule in book.rules {
    leads(following(rule, successors), moved, subject) == leads(rule, book.rules, subject)
  }

  prove moved.filter(rule => leads(rule, moved, subject))
    == book.rules
      .filter(rule => leads(rule, book.rules, subject))
      .map(rule => following(rule, successors))
}
