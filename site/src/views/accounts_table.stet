// Every account, where it has landed and why. Several can be selected and mapped at once.
import fields
import icons { Icon }
import extra/data_table { DataTable }
import ../books/account { AccountId }
import ../books/money { Money, show_balance }
import ../mapping/placement { Placement }
import ../mapping/rules { Treatment }
import ../mapping/split { show_percent }
import ../results
import ../workspace
import ./account_dialog { AccountDialog }
import ./category_name { CategoryName }
import ./category_picker { CategoryPicker }

// `position` is the account's place among the placements.
data AccountRow {
  position: Int,
  id: AccountId,
  title: Text,
  balance: Money,
  categories: Text,
  status: Text,
  reason: Text,
}

pub AccountRow is fields.Fields

fn account_row(position: Int, placement: Placement) -> AccountRow {
  AccountRow {
    position,
    id: placement.account.id,
    title: placement.account.id.title(),
    balance: placement.account.balance,
    categories: placement.portions
      .map(portion => results.chart.name_of(portion.category))
      .join(", "),
    status: match placement.decision {
      :by_hand(_) => "By hand"
      :by_rule(_) => "By a rule"
      :stranded(_) | :held_back(_, _) | :tied(_) | :unclaimed => "Waiting"
    },
    reason: placement.reason(results.chart),
  }
}

pub view AccountsTable() {
  live rows = List.filled_by(results.placements.size, i => account_row(i, results.placements[i]))
  live columns = [
    data_table.column("title", "Client's account", cell_class: "wrap"),
    data_table.column("balance", "Balance"),
    data_table.column("categories", "Lands in"),
    data_table.column("status", "Decided", filter: true, cell_class: "wrap", also_shows: [
      "reason",
    ]),
    data_table.actions_column("Edit"),
  ]
  var editing: AccountId? = none
  var query = data_table.Query { page_size: 50 }
  live table = data_table.table(
    @rows,
    row => "{row.position}",
    @columns,
    @query,
    selectable: true,
    on.query: @query = value,
  )

  fn map_selected(treatment: Treatment?) {
    ids = @table.rows_when_selected().map(row => row.id)
    workspace.change(intake => intake.map_by_hand(ids, treatment))
    @table.clear_selection()
  }

  <DataTable table={@table} label="Accounts">
    view buttons() {
      if not @table.selected.is_empty() {
        <CategoryPicker
          chart={results.chart}
          label="Category for the selected accounts"
          prompt="Map {@table.selected.size} selected to…"
          on.choose={map_selected(Treatment.all_to(value))}
        />
        <button on.click={map_selected(none)}>"Leave to the rules"</button>
      }
    }
    view cell(row, field) {
      placement = results.placements.get(row.position) else return
      match field {
        "title" => "{row.title}"
        "balance" => "{show_balance(row.balance)}"
        "categories" => <Portions placement={placement}/>
        "status" => <span class="muted">{row.reason}</span>
        else => <button
          class="ghost icon small"
          aria-label="Edit {row.title}"
          data-tip="Map or split by hand"
          on.click={@editing = row.id}
        >
          <Icon name={icons.pencil}/>
        </button>
      }
    }
  </DataTable>
  if results.placements.first_where(it => it.account.id == @editing) is some(placement) {
    <AccountDialog placement={placement} on.close={@editing = none}/>
  }
}

view Portions(placement: Placement) {
  <div class="portions">
    if placement.is_waiting() { <span class="badge warning">"Waiting"</span> }
    for i, portion in placement.portions key i {
      <div>
        <CategoryName id={portion.category}/>
        if placement.portions.size > 1 {
          <span class="muted amount">
            " {show_percent(portion.percent)} · {show_balance(portion.amount)}"
          </span>
        }
        if placement.was_moved(results.chart) { " "<span class="badge">"Negative"</span> }
      </div>
    }
  </div>
}
