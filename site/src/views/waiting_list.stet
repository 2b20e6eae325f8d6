// The accounts that no one rule has settled, each with its ways out.
import ../books/account { AccountId }
import ../books/money { show_balance }
import ../mapping/decision { Decision }
import ../mapping/placement { Placement }
import ../mapping/rules { Rule, Treatment }
import ../results
import ../workspace
import ./category_picker { CategoryPicker }

const questions_at_once = 4

fn settle(id: AccountId, treatment: Treatment) {
  workspace.change(intake => intake.map_by_hand([id], treatment))
}

fn rules_on_offer(decision: Decision) -> List<Rule> {
  match decision {
    :held_back(rule, _) => [rule]
    :tied(rivals) => rivals
    :by_hand(_) | :stranded(_) | :by_rule(_) | :unclaimed => []
  }
}

pub view WaitingList(waiting: [Placement]) {
  <section class="panel attention" tabindex="-1">
    <header>
      <h2>"{waiting.size.with_noun("account waits", "accounts wait")} for your decision"</h2>
      if waiting.size > questions_at_once {
        <span class="muted">"These are the first {questions_at_once}."</span>
      }
    </header>
    <ul class="questions">
      for placement in waiting[..min(waiting.size, questions_at_once)] key placement.account.line {
        <Question placement={placement}/>
      }
    </ul>
  </section>
}

view Question(placement: Placement) {
  account = placement.account
  title = account.id.title()

  <li>
    <div>
      <p>
        <strong>{title}</strong>" · "<span class="amount">{show_balance(account.balance)}</span>
      </p>
      <small class="muted">{placement.reason(results.chart)}</small>
    </div>
    <div class="row">
      for rule in rules_on_offer(placement.decision) {
        destination = rule.treatment.describe_for(account.balance, results.chart)
        if not rule.treatment.is_charted(results.chart) {
          <div class="rival">
            <span class="warning">{destination}</span>
            <small class="muted">{rule.cite(account.id)}</small>
          </div>
          continue
        }
        <button
          class="rival"
          aria-label="Send {title} to {destination}, as rule {rule.id} would"
          on.click={settle(account.id, rule.treatment)}
        >
          <span>{destination}</span>
          <small class="muted">{rule.cite(account.id)}</small>
        </button>
      }
      <CategoryPicker
        chart={results.chart}
        label="Category for {title}"
        on.choose={settle(account.id, Treatment.all_to(value))}
      />
    </div>
  </li>
}
