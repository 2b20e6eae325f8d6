// The form for a new or existing rule, which shows what the rule would claim before it's saved.
import widgets/combobox { MultiSelect }
import widgets/dialog
import ../mapping/decision { claimants }
import ../mapping/placement { Placement }
import ../mapping/rule_draft { RuleDraft }
import ../mapping/rules { Rule, Subject, against, weakest_rank }
import ../results
import ../workspace
import ./treatment_editor { TreatmentEditor }

const accounts_to_preview = 4

pub view RuleDialog(rule: Rule?, on.close) {
  var draft = rule.map(it => RuleDraft.of(it)) else RuleDraft {}

  fn save() {
    finished = @draft.finish() catch _ { return }
    workspace.change(intake => intake.book.save(finished))
    on.close()
  }

  fn delete(id: Int) {
    workspace.change(intake => intake.book.remove(id))
    on.close()
  }

  title = if rule is some(saved) { "Rule {saved.id}" } else { "New rule" }

  <dialog.Dialog class="editing" aria-label={title} on.close={on.close()}>
    <form on.submit={save()}>
      <h2>{title}</h2>
      <PatternFields draft={edit @draft}/>
      <TreatmentEditor draft={edit @draft.treatment}/>
      <Preview draft={@draft}/>
      <footer>
        if rule is some(saved) {
          <button type="button" class="ghost danger apart" on.click={delete(saved.id)}>
            "Delete rule"
          </button>
        }
        <button type="button" on.click={on.close()}>"Cancel"</button>
        <button class="primary" disabled={@draft.mistake(results.chart) is not none}>
          "Save rule"
        </button>
      </footer>
    </form>
  </dialog.Dialog>
}

table rank_note(rank: Int) -> Str {
  1                  => " (strongest)"
  rules.weakest_rank => " (weakest)"
  else               => ""
}

view PatternFields(edit draft: RuleDraft) {
  <div class="row">
    <div class="segmented" role="group" aria-label="Claim accounts">
      <button type="button" aria-pressed={not @draft.is_range} on.click={@draft.is_range = false}>
        "By keyword"
      </button>
      <button type="button" aria-pressed={@draft.is_range} on.click={@draft.is_range = true}>
        "By number range"
      </button>
    </div>
    <select class="end" aria-label="Rule's rank" value={edit @draft.rank}>
      for rank in 1..=weakest_rank {
        <option value="{rank}">"Rank {rank}{rank_note(rank)}"</option>
      }
    </select>
  </div>
  if @draft.is_range {
    <div class="range">
      <label>"From number" <input inputmode="numeric" value={edit @draft.first}/></label>
      <label>
        "To number" <input inputmode="numeric" placeholder={@draft.first} value={edit @draft.last}/>
      </label>
    </div>
  } else {
    <div class="keywords">
      <MultiSelect
        aria-label="Keywords"
        autofocus
        allows_custom={true}
        options={[]}
        no_options=""
        chosen={@draft.keywords.map(word => combobox.Option { value: word, label: word })}
        on.change={@draft.set_keywords(value.map(option => option.value))}
      />
      <small class="muted">
        "Whole words or phrases, with a comma after each. Any one of them is enough."
      </small>
    </div>
  }
}

// How this rule would fare against the others for one account.
fn prospect(placement: Placement, draft: RuleDraft, others: [Rule]) -> Text {
  if placement.decision is :by_hand(_) | :stranded(_) { return "Stays as mapped by hand" }
  subject = Subject.of(placement.account.id, checks_numbers: results.checks_numbers)
  if claimants(others, subject).map(rule => rule.rank).min() is some(strongest) {
    if draft.rank == strongest { return "Tied, so it will wait" }
    if draft.rank > strongest { return "Outranked" }
  }

  rule = draft.finish() catch _ { return "Decides" }
  objection = rule.objection(subject.suggestion, placement.account.balance, results.chart)
    else return "Decides"
  "{against(objection)}, so it will wait"
}

fn claimed_by(draft: RuleDraft) -> List<Placement> {
  pattern = draft.pattern() catch _ { return [] }
  results.placements.filter(placement => pattern.matches(Subject.of(placement.account.id)))
}

view Preview(draft: RuleDraft) {
  claimed = claimed_by(draft)
  others = results.rules.filter(rule => rule.id != draft.id)

  <ul class="summary" aria-live="polite">
    <li>
      <strong>"Claims {claimed.size.with_noun("account", "accounts")}"</strong>
      <span class="warning">{draft.mistake(results.chart) else ""}</span>
    </li>
    for placement in claimed[..min(claimed.size, accounts_to_preview)] key placement.account.line {
      <li>
        <span>{placement.account.id.title()}</span>
        <span class="badge">{prospect(placement, draft, others)}</span>
      </li>
    }
    if claimed.size > accounts_to_preview {
      <li class="muted">"and {claimed.size - accounts_to_preview} more"</li>
    }
  </ul>
}
