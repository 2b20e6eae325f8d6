// Step 2: the accountant confirms how credits are written.
import fields
import icons { Icon }
import extra/data_table { DataTable }
import ../books/account { Account, AccountId }
import ../books/money { Money, Side, show }
import ../reading/signs { Trial, explain }
import ../results
import ../wizard
import ../workspace
import ./footer_bar { ClientTotals, FooterBar }
import ./imbalance_notice { ImbalanceNotice }

fn confirm() {
  convention = results.convention
  workspace.change(intake => intake.confirm(convention))
  wizard.go_to(:map)
}

pub view SignsStep() {
  <hgroup>
    <h1>"How does this client write credits?"</h1>
    <p>
      "Here's what the sheet comes to under each reading. Check a line or two below, and confirm."
    </p>
  </hgroup>
  <div class="choices" role="radiogroup" aria-label="How credits are written">
    for place, trial in results.trials key trial.convention {
      <Choice trial={trial} is_best={place == 0}/>
    }
  </div>
  <ImbalanceNotice/>
  <SignedTable/>
  <FooterBar>
    <ClientTotals/>
    <button class="primary" on.click={confirm()}>
      "Confirm signs"<Icon name={icons.arrow_right}/>
    </button>
  </FooterBar>
}

view Choice(trial: Trial, is_best: Bool) {
  (convention, totals) = (trial.convention, trial.totals)
  larger = max(totals.debits, totals.credits)

  <label class="choice">
    <span class="title">
      <input
        type="radio"
        name="convention"
        aria-label={convention.label}
        checked={convention == results.convention}
        on.change={workspace.change(intake => intake.pick(convention))}
      />
      <strong>{convention.label}</strong>
      if is_best { <span class="badge primary">"Best fit"</span> }
    </span>
    <span class="muted">{explain(convention)}</span>
    <span class="bars">
      <Bar label="Debits" amount={totals.debits} full={larger}/>
      <Bar label="Credits" amount={totals.credits} full={larger}/>
    </span>
    <span class="evidence">
      if totals.is_balanced() {
        <strong class="success">"Balances."</strong>
      } else {
        <strong class="danger">"Out by {show(totals.difference().abs())}."</strong>
      }
      " {trial.as_usual} of {results.entries.size} on their usual side."
    </span>
  </label>
}

view Bar(label: Str, amount: Money, full: Money) {
  percent = if full == 0 { 0.0 } else { F64(amount) / F64(full) * 100.0 }

  <span class="muted">{label}</span>
  <span class="track"><span style.width="{percent}%"></span></span>
  <span class="amount">{show(amount)}</span>
}

data SignedRow {
  line: Int,
  written: Text,
  debit: Money?,
  credit: Money?,
  id: AccountId,
  is_guessed: Bool,
}

pub SignedRow is fields.Fields

fn signed_row(account: Account, is_marked: Bool) -> SignedRow {
  SignedRow {
    line: account.line,
    written: results.pasted_lines[account.line - 1],
    debit: Side.debit.part_of(account.balance),
    credit: Side.credit.part_of(account.balance),
    id: account.id,
    is_guessed: results.convention == :natural and not is_marked and account.balance != 0,
  }
}

fn swap_side(row: SignedRow) {
  side: Side = if row.debit is none { :debit } else { :credit }
  workspace.change(intake => intake.set_side(row.id, side))
}

view SignedTable() {
  live rows = List.filled_by(
    results.accounts.size,
    i => signed_row(results.accounts[i], results.entries[i].stated.mark is not none),
  )
  live columns = [
    data_table.column("line", "Line", width: 64),
    data_table.column("written", "As the client wrote it"),
    data_table.column("debit", "Debit", width: 170),
    data_table.column("credit", "Credit", width: 170),
    data_table.actions_column("Swap sides"),
  ]
  live table = data_table.table(@rows, row => "{row.line}", @columns, is_paged: false)

  <section class="panel">
    <header>
      <h2>"Debits and credits under this reading"</h2>
      if results.convention == :natural {
        <span class="muted">
          "Each side is a guess from the account's type, number or name. Swap any that's wrong."
        </span>
      }
    </header>
    <DataTable table={@table} label="Signs" style.max-height="70vh">
      view cell(row, field) {
        match field {
          "line" => "{row.line}"
          "written" => <span class="quoted">{row.written}</span>
          "debit" => if row.debit is some(amount) { {show(amount)} }
          "credit" => if row.credit is some(amount) { {show(amount)} }
          else => if row.is_guessed {
            <button
              class="ghost icon small"
              aria-label="Swap line {row.line}"
              data-tip="Move to the other side"
              on.click={swap_side(row)}
            >
              <Icon name={icons.arrow_left_right}/>
            </button>
          }
        }
      }
    </DataTable>
  </section>
}
