// Where one account's balance has landed.
import ../books/account { Account, AccountId }
import ../books/category { Category, Section }
import ../books/chart { Chart }
import ../books/money { Money }
import ./decision { Decision, decide }
import ./rules { Rule, Subject, Treatment }
import ./split { Portion }

pub type Placement {
  pub readonly account: Account,
  pub readonly decision: Decision,
  pub readonly portions: List<Portion>,
}
  // An account that waits has nothing placed, and any other has every cent placed.
  claim (@decision is :stranded(_) | :held_back(_, _) | :tied(_) | :unclaimed)
    == @portions.is_empty()
  claim @portions.is_empty() or @portions.sum(portion => portion.amount) == @account.balance

pub fn Placement.new(account: Account, decision: Decision, chart: Chart) -> Placement {
  claim result.account == account and result.decision == decision
  claim if decision.treatment() is some(treatment) {
    result.portions == treatment.split_for(account.balance, chart).divide(account.balance)
  }

  treatment = decision.treatment() else return Placement { account, decision, portions: [] }
  portions = treatment.split_for(account.balance, chart).divide(account.balance)
  Placement { account, decision, portions }
}

pub fn Placement.is_waiting(self) -> Bool {
  claim result == (@decision is not :by_hand(_) | :by_rule(_))

  @portions.is_empty()
}

// Whether the account changed category because its balance is negative.
pub fn Placement.was_moved(self, chart: Chart) -> Bool {
  @decision.treatment() is some(treatment)
    and treatment.moved_to(@account.balance, chart) is not none
}

pub fn Placement.reason(self, chart: Chart) -> Text {
  match @decision {
    :by_hand(_) => "By hand"
    :stranded(treatment) => "Its mapping by hand names {treatment.name_missing(chart)}"
    :by_rule(rule) => rule.cite(@account.id)
    :held_back(rule, :missing) => "Rule {rule.id} names {rule.treatment.name_missing(chart)}"
    :held_back(rule, :number(suggestion)) => {
      section = checked_category(rule, chart).section.label.lower_ascii()
      "Its number suggests {suggestion.label}, but rule {rule.id} is for {section}"
    }
    :held_back(rule, :balance) => {
      first = checked_category(rule, chart)
      usual = "{first.label}, which is normally a {first.side.label}"
      "It's a {first.side.opposite().label}, but rule {rule.id} is for {usual}"
    }
    :tied(rivals) => "{rivals.size} rules of rank {rivals[0].rank} claim it"
    :unclaimed => "No rule claims it"
  }
}

fn checked_category(rule: Rule, chart: Chart) -> read Category {
  rule.treatment.first(chart) else panic("a rule is only checked once it's known to be charted")
}

// The number begins with four digits, and the first of them is for another section.
spec fn contradicts(number: Str, section: Section) -> Bool {
  number.size >= 4 and (every i in 0..4 { '0' <= number[i] <= '9' }) and match number[0] {
    '1' => section != :assets
    '2' => section != :liabilities
    '3' => section != :equity
    '4' => section != :income
    '5' | '6' => section != :expenses
    '7'..='9' => section != :income and section != :expenses
    else => false
  }
}

spec fn is_against_number(rule: Rule, number: Str, chart: Chart) -> Bool {
  rule.pattern is :keywords(_)
    and 2 <= rule.rank <= 5
    and chart.get(rule.treatment.split.shares[0].category) is some(first)
    and contradicts(number, first.section)
}

spec fn is_against_balance(rule: Rule, balance: Money, chart: Chart) -> Bool {
  rule.pattern is :keywords(_)
    and 2 <= rule.rank <= 5
    and chart.get(rule.treatment.split.shares[0].category) is some(first)
    and first.section != :equity
    and rule.treatment.when_negative is none
    and if first.side == :debit { balance < 0 } else { balance > 0 }
}

pub fn place_all(
  accounts: [Account],
  rules: [Rule],
  by_hand: Map<AccountId, Treatment>,
  chart: Chart,
  checks_numbers: Bool = true,
) -> List<Placement> {
  claim result.size == accounts.size
  claim every i in 0..accounts.size {
    result[i].account == accounts[i]
      and result[i].decision == decide(
        Subject.of(accounts[i].id, checks_numbers: checks_numbers),
        accounts[i].balance,
        rules,
        by_hand.get(accounts[i].id),
        chart,
      )
  }

  claim every placement in result {
    if placement.decision.treatment() is some(treatment) {
      placement.portions
        == treatment.split_for(placement.account.balance, chart).divide(placement.account.balance)
    }
  }

  // Not a cent is placed outside the chart.
  claim every placement in result {
    every portion in placement.portions { chart.has(portion.category) }
  }

  // No keyword rule of rank 2 to 5 places an account against its number while the check is on, or
  // ever leaves its balance on the wrong side outside equity. Nothing else is held back, unless it
  // names a missing category.
  claim every placement in result {
    (number, balance) = (placement.account.id.number, placement.account.balance)
    match placement.decision {
      :by_rule(rule) => not (checks_numbers and is_against_number(rule, number, chart))
        and not is_against_balance(rule, balance, chart)
      :held_back(rule, :number(_)) => checks_numbers and is_against_number(rule, number, chart)
      :held_back(rule, :balance) => is_against_balance(rule, balance, chart)
      :held_back(rule, :missing) => not rule.treatment.is_charted(chart)
      else => true
    }
  }

  accounts.map(account => {
    subject = Subject.of(account.id, checks_numbers: checks_numbers)
    Placement(
      account,
      decide(subject, account.balance, rules, by_hand.get(account.id), chart),
      chart,
    )
  })
}
