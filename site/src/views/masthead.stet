// The bar across the top, with the client's name.
import icons { Icon }
import ../workspace

pub view Masthead() {
  <header>
    <span class="name">
      <Icon name={icons.scale}/><span class="wide-only">"Client Ledger Mapper"</span>
    </span>
    <input
      aria-label="Client's name"
      placeholder="Client's name"
      value={workspace.current.client}
      on.input={workspace.change(intake => intake.client = copy value)}
    />
  </header>
}
