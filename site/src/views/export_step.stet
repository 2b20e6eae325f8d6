// Step 4: the standardized balances, to check and to take away.
import browser
import icons { Icon }
import widgets/tabs
import widgets/toasts
import ../books/category { CategoryId }
import ../books/money { Precision, show }
import ../exports/report { Report }
import ../exports/spreadsheets
import ../exports/workpaper { workpaper }
import ../mapping/statement { Figure, Statement }
import ../results
import ../workspace
import ./balances_table { BalancesTable }
import ./downloads { download_csv }
import ./flow_picture { FlowPicture }
import ./footer_bar { ClientTotals, FooterBar }
import ./imbalance_notice { ImbalanceNotice }
import ./trail_panel { TrailPanel }

pub view ExportStep(report: Report) {
  <hgroup>
    <h1>"The standardized trial balance"</h1>
    <p>"Choose any figure to follow it back to the client's lines."</p>
  </hgroup>
  <ImbalanceNotice/>
  <Highlights statement={report.statement}/>
  <WholeUnits/>
  <Figures report={report} precision={results.precision}/>
  <FooterBar>
    <ClientTotals/>
    <Downloads report={report} precision={results.precision}/>
  </FooterBar>
}

view Highlights(statement: Statement) {
  profit = -(statement.balance_of(:income) + statement.balance_of(:expenses))

  <dl class="highlights">
    <div class="section-assets">
      <dt class="category">"Assets"</dt><dd>{show(statement.balance_of(:assets))}</dd>
    </div>
    <div class="section-liabilities">
      <dt class="category">"Liabilities"</dt><dd>{show(-statement.balance_of(:liabilities))}</dd>
    </div>
    <div class="section-equity">
      <dt class="category">"Equity before income"</dt>
      <dd>{show(-statement.balance_of(:equity))}</dd>
    </div>
    <div class="section-income">
      <dt class="category">
        if profit < 0 { "Net loss" } else { "Net income" }
      </dt>
      <dd>{show(profit.abs())}</dd>
    </div>
  </dl>
}

fn set_whole_units(is_on: Bool) { workspace.change(intake => intake.set_whole_units(is_on)) }

view WholeUnits() {
  <div>
    <label>
      <input
        type="checkbox"
        role="switch"
        checked={results.precision == :whole_units}
        on.change={set_whole_units(checked)}
      />
      "Whole units"
    </label>
    <small class="muted">
      "Rounds the Figures table, the Balances CSV and the copied balances. The rest stays in cents."
    </small>
  </div>
}

// Until a figure is chosen, the one with the longest trail is open.
fn open_figure(figures: [Figure], chosen: CategoryId?) -> Figure? {
  figures.min_by(figure => (figure.category.id != chosen, -figure.trail.size))
}

table Display | label: Str {
  balances    | "Figures"
  flow        | "Flow"
}

view Figures(report: Report, precision: Precision) {
  var display = Display.balances
  var chosen: CategoryId? = none

  fn open(category: CategoryId) {
    @chosen = category
    Window.scroll_into_view("trail")
  }

  figure = open_figure(report.statement.figures, @chosen) else return

  <div class="sides">
    <section class="panel">
      <tabs.Tabs
        id="display"
        aria-label="Display"
        items={Display.all}
        selected={@display}
        on.select={@display = value}
      >
        view label(tab) { {tab.label} }
      </tabs.Tabs>
      <tabs.Panel id="display">
        if @display == :balances {
          <BalancesTable
            report={report}
            precision={precision}
            open={figure.category.id}
            on.open={open(value)}
          />
        } else {
          <FlowPicture
            figures={report.statement.figures}
            open={figure.category.id}
            on.open={open(value)}
          />
        }
      </tabs.Panel>
      // The picture is always in cents, and so are the remarks under it.
      <Footnotes report={report} precision={if @display == :flow { :cents } else { precision }}/>
    </section>
    <TrailPanel report={report} figure={figure}/>
  </div>
}

view Footnotes(report: Report, precision: Precision) {
  <div class="footnotes">
    for remark in report.remarks_in(precision) { <small class="muted">{remark}</small> }
  </div>
}

action copy_balances(text: Text) {
  skip if running

  if await Clipboard.write(text) {
    toasts.show("Copied. Paste it into a spreadsheet.", kind: :success)
  } else {
    toasts.show("This browser wouldn't copy it.", kind: :error)
  }
}

view Downloads(report: Report, precision: Precision) {
  ending = if precision == :cents { "balances.csv" } else { "balances-whole-units.csv" }

  <div class="row">
    <button
      class="ghost icon wide-only"
      aria-label="Copy the balances"
      data-tip="Copy the balances"
      on.click={copy_balances(spreadsheets.balances(report, separator: '\t', precision: precision))}
    >
      <Icon name={icons.files}/>
    </button>
    <button
      on.click={download_csv(
        spreadsheets.balances(report, precision: precision),
        report.file_name(ending),
      )}
    >
      "Balances CSV"
    </button>
    <button on.click={download_csv(spreadsheets.trail(report), report.file_name("trail.csv"))}>
      "Trail CSV"
    </button>
    <button
      class="primary"
      on.click={Files.download(
        File([workpaper(report).text()], report.file_name("workpaper.html"))
      )}
    >
      <Icon name={icons.download}/>"Workpaper"
    </button>
  </div>
}
