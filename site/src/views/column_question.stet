// Asks which columns hold the balances, when the sheet has more than one set of amounts.
import ../reading/choice { balances_in, name_columns, on_offer }
import ../reading/columns { WholeColumn }
import ../reading/layout { Balances }
import ../results
import ../workspace

pub view ColumnQuestion() {
  if results.choice == :needless { return }

  <section class="panel" class.attention={results.choice == :open} tabindex="-1">
    if results.choice is :made(used) {
      <header>
        <p class="answer">"The balances are read from "<strong>{name_columns(used)}</strong>"."</p>
        <button on.click={workspace.change(intake => intake.withdraw_answer())}>
          "Choose other columns"
        </button>
      </header>
    } else {
      <header>
        <h2>"Which columns hold the balances?"</h2>
        <span class="muted">"Tick one column, or a column of debits and one of credits."</span>
      </header>
      <Ballot offered={on_offer(results.sheet, results.layout)}/>
    }
  </section>
}

// Only a layout that was set by hand is ticked to begin with, since a guess would be accepted
// unread.
fn set_by_hand() -> Balances? { results.source.chosen_layout?.balances() }

view Ballot(offered: [WholeColumn]) {
  var ticks = List<Size>()
  live ids = offered.map(column => column.id)
  live by_hand = set_by_hand()

  task start_over {
    restart on @ids, @by_hand

    @ticks = @by_hand?.columns() else []
  }

  live ticked = @ids.filter(id => @ticks.has(id.index))
  live balances = if @by_hand?.columns().sorted() == @ticked.map(id => id.index) {
    @by_hand
  } else {
    balances_in(@ticked)
  }

  fn tick(index: Size, is_ticked: Bool) {
    if is_ticked { @ticks.push(index) } else { @ticks.retain(other => other != index) }
  }

  fn answer() {
    chosen = @balances else return
    workspace.change(intake => intake.choose(chosen))
  }

  <div class="offers">
    for column in offered key column.id.index {
      index = column.id.index
      <label class="offer">
        <span class="title">
          <input
            type="checkbox"
            aria-label="Tick {name_columns([column.id])}"
            checked={@ticks.has(index)}
            on.change={tick(index, checked)}
          />
          <span class="muted">"Column {index + 1}"</span>
        </span>
        <strong>
          if column.id.headings.is_empty() { "No heading" } else { {column.id.heading()} }
        </strong>
        <small class="muted">
          if column.amounts.is_empty() { "No amounts" } else { {column.amounts.join(" · ")} }
        </small>
      </label>
    }
  </div>
  <div class="row">
    <button disabled={@balances is none} on.click={answer()}>"Use these columns"</button>
    <span class="outcome" aria-live="polite">
      match @balances {
        some(:column(index)) => "Column {index + 1} has the balances."
        some(
          :pair(debit, credit)
        ) => "Column {debit + 1} has the debits, and column {credit + 1} the credits."
        none => if not @ticked.is_empty() { "Those aren't a debit and a credit." }
      }
    </span>
  </div>
}
