// The row of steps, each with a word on where it stands.
import icons { Icon }
import ../results
import ../wizard { Step }

data Progress { is_done: Bool, note: Text }

fn progress_of(step: Step) -> Progress {
  match step {
    :paste => Progress {
      is_done: results.obstacle is none,
      note: if results.entries.is_empty() {
        "The client's sheet"
      } else {
        results.entries.size.with_noun("account", "accounts")
      },
    }
    :signs if results.confirmed is none => Progress {
      is_done: false,
      note: "How credits are written",
    }
    :signs => Progress { is_done: true, note: results.convention.label }
    :map if not wizard.is_open(:map) => Progress {
      is_done: false,
      note: "By range, keyword or hand",
    }
    :map => Progress {
      is_done: results.waiting.is_empty(),
      note: "{results.accounts.size - results.waiting.size} of {results.accounts.size} placed",
    }
    :export => Progress { is_done: false, note: "Balances and their trail" }
  }
}

pub view Stepper() {
  <nav aria-label="Steps">
    for step in Step.all {
      progress = progress_of(step)
      <button
        class="plain"
        class.done={progress.is_done}
        aria-label={step.label}
        aria-current={if step == wizard.step and not wizard.screen.has_chart { "step" }}
        disabled={not wizard.is_open(step)}
        on.click={wizard.go_to(step)}
      >
        <span class="dot">
          if progress.is_done { <Icon name={icons.check}/> } else { "{Int(step) + 1}" }
        </span>
        <span class="words">
          <strong>{step.label}</strong><small class="muted">{progress.note}</small>
        </span>
      </button>
    }
  </nav>
}
