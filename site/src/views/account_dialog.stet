// One account: the rules that claim it, and a form to map or split it by hand.
import widgets/dialog
import ../books/account { Account }
import ../books/money { Money, show_balance }
import ../mapping/decision { Decision, claimants }
import ../mapping/placement { Placement }
import ../mapping/rules { Rule, Subject, Treatment, against }
import ../mapping/split { Portion }
import ../mapping/treatment_draft { TreatmentDraft }
import ../results
import ../workspace
import ./category_name { CategoryName }
import ./treatment_editor { TreatmentEditor }

fn first_draft(decision: Decision) -> TreatmentDraft {
  if decision is :stranded(treatment) { return TreatmentDraft.of(treatment) }
  decision.treatment().map(it => TreatmentDraft.of(it)) else TreatmentDraft {}
}

pub view AccountDialog(placement: Placement, on.close) {
  var draft = first_draft(placement.decision)

  fn decide(treatment: Treatment?) {
    id = placement.account.id
    workspace.change(intake => intake.map_by_hand([id], treatment))
    on.close()
  }

  account = placement.account

  <dialog.Dialog class="editing" aria-label={account.id.title()} on.close={on.close()}>
    <form on.submit={decide(@draft.finish() catch _ { return })}>
      <hgroup>
        <h2>{account.id.title()}</h2>
        <p>"{show_balance(account.balance)}, from line {account.line}"</p>
      </hgroup>
      <Claims account={account} decision={placement.decision}/>
      <TreatmentEditor draft={edit @draft}/>
      <Outcome draft={@draft} balance={account.balance}/>
      <footer>
        if placement.decision is :by_hand(_) | :stranded(_) {
          <button type="button" class="ghost apart" on.click={decide(none)}>
            "Leave it to the rules"
          </button>
        }
        <button type="button" on.click={on.close()}>"Cancel"</button>
        <button class="primary" disabled={@draft.mistake(results.chart) is not none}>
          "Map by hand"
        </button>
      </footer>
    </form>
  </dialog.Dialog>
}

fn standing(rule: Rule, decision: Decision) -> Str {
  match decision {
    :by_hand(_) | :stranded(_) => "Overruled"
    :by_rule(winner) if winner == rule => "Decides"
    :held_back(held, objection) if held == rule => against(objection)
    :tied(rivals) if rivals.has(rule) => "Tied"
    else => "Outranked"
  }
}

view Claims(account: Account, decision: Decision) {
  claiming = claimants(results.rules, Subject.of(account.id)).sorted_by(rule => rule.rank)

  <ul class="summary claims">
    if claiming.is_empty() { <li class="muted">"No rule claims this account."</li> }
    for rule in claiming {
      destination = rule.treatment.describe_for(account.balance, results.chart)
      <li>
        <span>"{rule.cite(account.id)} → {destination}"</span>
        <span class="badge">"Rank {rule.rank} · {standing(rule, decision)}"</span>
      </li>
    }
  </ul>
}

fn portions_of(draft: TreatmentDraft, balance: Money) -> List<Portion> {
  treatment = draft.finish() catch _ { return [] }
  if not treatment.is_charted(results.chart) { return [] }
  treatment.split_for(balance, results.chart).divide(balance)
}

view Outcome(draft: TreatmentDraft, balance: Money) {
  portions = portions_of(draft, balance)

  <ul class="summary outcome" aria-live="polite">
    if draft.mistake(results.chart) is some(mistake) {
      <li class="warning">{mistake}</li>
    }
    for portion in portions key portion.category {
      <li>
        <CategoryName id={portion.category}>
          if portion.has_odd_cent(balance) { <span class="muted">", with an odd cent"</span> }
        </CategoryName>
        <strong class="amount">{show_balance(portion.amount)}</strong>
      </li>
    }
  </ul>
}
