// The fields for where a balance goes, which the dialogs for an account and for a rule share.
import icons { Icon }
import ../mapping/treatment_draft { TreatmentDraft }
import ../results
import ./category_picker { CategoryPicker }

pub view TreatmentEditor(edit draft: TreatmentDraft) {
  <div class="editor" role="group" aria-label="Lands in">
    <strong>"Lands in"</strong>
    for i, share in @draft.shares key i {
      <div class="share">
        <CategoryPicker
          chart={results.chart}
          label="Category {i + 1}"
          chosen={share.category}
          on.choose={@draft.shares[i].category = value}
        />
        if @draft.shares.size > 1 {
          <span class="input">
            <input
              inputmode="decimal"
              aria-label="Percentage {i + 1}"
              value={edit @draft.shares[i].percent}
            />
            <span>"%"</span>
          </span>
          <button
            type="button"
            class="ghost icon"
            aria-label="Remove share {i + 1}"
            on.click={@draft.remove_share(i)}
          >
            <Icon name={icons.x}/>
          </button>
        }
      </div>
    }
    <button type="button" class="small" on.click={@draft.add_share()}>
      <Icon name={icons.split}/>"Split off a share"
    </button>
  </div>
  <div class="editor">
    <label>
      <input type="checkbox" checked={edit @draft.moves_when_negative}/>
      "Use another category when the balance is negative"
    </label>
    if @draft.moves_when_negative {
      <div class="share">
        <CategoryPicker
          chart={results.chart}
          label="Category when negative"
          chosen={@draft.when_negative}
          on.choose={@draft.when_negative = value}
        />
      </div>
      if @draft.shares[0].category is some(id) and results.chart.get(id) is some(usual) {
        <small class="muted">
          "For {usual.label}, negative means a {usual.side.opposite().label} balance. All of it moves."
        </small>
      }
    }
  </div>
}
