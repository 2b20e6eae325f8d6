// What the first screen offers someone who has nothing to paste.
import icons { Icon }
import ../samples/samples { Sample }
import ../workspace

const promises: List<Text> = [
  "Every cent lands in exactly one category, even after a split.",
  "When two rules of equal rank claim an account, you decide.",
  "An imbalance is reported, and is never plugged.",
]

pub view SamplePicker() {
  <section class="panel">
    <h2>"Or try a sample client"</h2>
    <div class="samples">
      for sample in Sample.all {
        <button
          class="plain"
          aria-label="Try {sample.client}"
          on.click={workspace.change(intake => intake = sample.intake())}
        >
          <span><strong>{sample.client}</strong><small class="muted">{sample.summary}</small></span>
          <Icon name={icons.arrow_right}/>
        </button>
      }
    </div>
    <ul>
      for promise in promises {
        <li><Icon name={icons.check}/><span>{promise}</span></li>
      }
    </ul>
  </section>
}
