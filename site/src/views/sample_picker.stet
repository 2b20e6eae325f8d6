// What the first screen offers someone who has nothing to paste.
import icons { Icon }
import widgets/dialog
import ../samples/samples { Sample }
import ../workspace

const promises: List<Text> = [
  "Every cent lands in exactly one category, even after a split.",
  "When two rules of equal rank claim an account, you decide.",
  "An imbalance is reported, and is never plugged.",
]

// The samples also show when the field has been emptied, to paste a corrected sheet.
action try_sample(sample: Sample) {
  skip if running

  if workspace.has_work
      and not await dialog.confirm(
        "Replace this client with the sample?",
        "This client's name, rules and decisions will be cleared.",
        accept: "Clear and try it",
        is_destructive: true,
      ) {
    return
  }

  client = sample.intake(workspace.chart)
  workspace.change(intake => intake = copy client)
}

pub view SamplePicker() {
  <section class="panel">
    <h2>"Or try a sample client"</h2>
    <div class="samples">
      for sample in Sample.all {
        <button class="plain" aria-label="Try {sample.client}" on.click={try_sample(sample)}>
          <span><strong>{sample.client}</strong><small class="muted">{sample.summary}</small></span>
          <Icon name={icons.arrow_right}/>
        </button>
      }
    </div>
    <ul>
      for promise in promises {
        <li><Icon name={icons.check}/><span>{promise}</span></li>
      }
    </ul>
  </section>
}
