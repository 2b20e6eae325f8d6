// One figure's trail back to the client's own lines.
import ../books/money { show_balance }
import ../exports/report { Report }
import ../mapping/split { show_percent }
import ../mapping/statement { Figure, Posting }

pub view TrailPanel(report: Report, figure: Figure) {
  category = figure.category

  <aside id="trail" class="panel section-{category.section.name}" aria-label="Trail">
    <header>
      <h2>{category.label}</h2>
      <strong class="amount figure">{show_balance(figure.balance)}</strong>
    </header>
    if figure.is_unusual() {
      <p class="warning">"This category normally has a {category.side.label} balance."</p>
    }
    <ol>
      for i, posting in figure.trail key i {
        <TrailStep
          posting={posting}
          why={posting.explain(report.chart)}
          quote={report.quote(posting)}
        />
      }
    </ol>
  </aside>
}

view TrailStep(posting: Posting, why: Str, quote: Str) {
  (account, portion) = (posting.source.account, posting.portion)

  <li>
    <div class="ends">
      <strong>{account.id.title()}</strong>
      <span class="amount">{show_balance(portion.amount)}</span>
    </div>
    <small class="muted">
      if portion.percent < 100 {
        "{show_percent(portion.percent)} of {show_balance(account.balance)} · "
      }
      {why}
    </small>
    <div class="source quoted">
      <span class="muted">"Line {account.line}"</span><span>{quote.trim()}</span>
    </div>
  </li>
}
