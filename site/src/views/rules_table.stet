// The client's rules, strongest first, with how many accounts each one has placed.
import fields
import icons { Icon }
import extra/data_table { DataTable }
import ../mapping/rules { Rule }
import ../mapping/split { show_percent }
import ../results
import ./category_name { CategoryName }

data RuleRow { id: Int, rank: Int, claims: Text, lands_in: Text, when_negative: Text, placed: Int }
pub RuleRow is fields.Fields

fn rule_row(rule: Rule) -> RuleRow {
  RuleRow {
    id: rule.id,
    rank: rule.rank,
    claims: rule.pattern.describe(),
    lands_in: rule.treatment.split.describe(results.chart),
    when_negative: rule.treatment.when_negative.map(id => results.chart.marked_name_of(id)) else "",
    placed: results.placements.count(
      it => it.decision is :by_rule(winner) and winner.id == rule.id
    ),
  }
}

pub view RulesTable(on.open: Rule) {
  live columns = [
    data_table.column("id", "Rule"),
    data_table.column("rank", "Rank"),
    data_table.column("claims", "Claims", cell_class: "wrap"),
    data_table.column("lands_in", "Lands in"),
    data_table.column("when_negative", "When negative"),
    data_table.column("placed", "Placed"),
    data_table.actions_column("Edit"),
  ]
  var query = data_table.Query { page_size: 50 }
  live rows = results.rules.map(rule => rule_row(rule))
  live table = data_table.table(
    @rows,
    row => "{row.id}",
    @columns,
    @query,
    default_sort: "rank",
    on.query: @query = value,
  )

  <DataTable
    table={@table}
    label="Rules"
    empty="There are no rules. Add one, or map each account by hand."
  >
    view cell(row, field) {
      rule = results.rules.first_where(it => it.id == row.id) else return
      match field {
        "lands_in" => <Shares rule={rule}/>
        "actions" => <button
          class="ghost icon small"
          aria-label="Edit rule {row.id}"
          on.click={on.open(rule)}
        >
          <Icon name={icons.pencil}/>
        </button>
        else => "{@table.cell_text(row, field)}"
      }
    }
  </DataTable>
}

view Shares(rule: Rule) {
  <div>
    for i, share in rule.treatment.split.shares key i {
      <div>
        <CategoryName id={share.category}/>
        if share.percent < 100 { <span class="muted">" {show_percent(share.percent)}"</span> }
      </div>
    }
  </div>
}
