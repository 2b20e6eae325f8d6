// The bar across the top: the client's name, undo and redo, the chart, and starting over.
import icons { Icon }
import widgets/dialog
import ../wizard
import ../workspace

action ask_to_start_over() {
  skip if running

  detail =
    "This client's lines, rules and decisions will be cleared, so export what you need first."
  if await dialog.confirm(
    "Start a new client?",
    detail,
    accept: "Clear and start",
    is_destructive: true,
  ) {
    workspace.start_new_client()
    if wizard.screen.has_chart { wizard.close_chart() }
  }
}

pub view Masthead() {
  <header>
    <span class="name">
      <Icon name={icons.scale}/><span class="wide-only">"Client Ledger Mapper"</span>
    </span>
    <input
      aria-label="Client's name"
      placeholder="Client's name"
      value={workspace.current.client}
      on.input={workspace.change(intake => intake.client = copy value, typed_in: :client_name)}
    />
    <button
      class="ghost icon"
      aria-label="Undo"
      data-tip="Undo"
      disabled={not workspace.can_undo}
      on.click={workspace.undo_change()}
    >
      <Icon name={icons.undo_2}/>
    </button>
    <button
      class="ghost icon"
      aria-label="Redo"
      data-tip="Redo"
      disabled={not workspace.can_redo}
      on.click={workspace.redo_change()}
    >
      <Icon name={icons.redo_2}/>
    </button>
    <button
      class="ghost"
      aria-current={if wizard.screen.has_chart { "page" }}
      on.click={wizard.open_chart()}
    >
      "Chart"
    </button>
    <button class="ghost" on.click={ask_to_start_over()}>"New client"</button>
  </header>
}
