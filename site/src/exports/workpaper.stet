// The report as one page to file or print. Each figure links to its trail, and each step of that to
// the client's line.
import markup
import ../books/chart { Chart }
import ../books/money { Money, Side, show, show_balance }
import ../mapping/split { show_percent }
import ../mapping/statement { Figure, Posting }
import ../reading/sheet { Line, describe }
import ./report { Report }

const style: Html = embed "workpaper.html"

pub fn workpaper(report: Report) -> Html {
  origin = report.origin
  title: Str = if origin.client.is_blank() { "Unnamed client" } else { origin.client }
  tone: Str = if report.totals.is_balanced() { "even" } else { "uneven" }
  """
    <!doctype html>
    <html lang="en">
    <meta charset="utf-8">
    <title>{title}: standardized trial balance</title>
    {style}
    <h1>{title}</h1>
    <div class="{tone}">{report.remarks().map(remark => paragraph(remark))}</div>
    <p>The client's debits come to {show(report.client_totals.debits)},
    and the credits to {show(report.client_totals.credits)}. {report.convention().label}.</p>
    <h2>Standardized trial balance</h2>
    {balances(report)}
    <h2>Trail</h2>
    <table>{report.statement.figures.map(figure => trail(figure, report.chart))}</table>
    <h2>The client's lines</h2>
    <table>{origin.lines.map(line_row)}</table>
    </html>
    """
}

fn paragraph(text: Str) -> Html { "<p>{text}</p>" }

fn balances(report: Report) -> Html {
  """
    <table>
    <thead><tr><th>Code</th><th>Category</th>
    <th class="amount">Debit</th><th class="amount">Credit</th></tr></thead>
    <tbody>{report.statement.figures.map(figure_row)}</tbody>
    <tfoot><tr><th colspan="2">Total</th>
    <th class="amount">{show(report.totals.debits)}</th>
    <th class="amount">{show(report.totals.credits)}</th></tr></tfoot>
    </table>
    """
}

// A code may have spaces or a %, which a link's address would read another way.
fn anchor(code: Str) -> Text {
  code.bytes
    .map(byte => if byte is 'a'..='z' | 'A'..='Z' | '0'..='9' {
      "{Char(byte)}"
    } else {
      "_{Int(byte).hex(2)}"
    })
    .join("")
}

fn figure_row(figure: Figure) -> Html {
  category = figure.category
  """
    <tr><td>{category.code}</td><td><a href="#trail-{anchor(category.code)}">{category.label}</a></td>
    {amount_cell(:debit, figure.balance)}{amount_cell(:credit, figure.balance)}</tr>
    """
}

fn amount_cell(side: Side, balance: Money) -> Html {
  "<td class='amount'>{side.part_of(balance).map(show) else ""}</td>"
}

fn trail(figure: Figure, chart: Chart) -> Html {
  """
    <tbody id="trail-{anchor(figure.category.code)}">
    <tr><th colspan="4">{figure.category.code} {figure.category.label}</th>
    <th class="amount">{show_balance(figure.balance)}</th></tr>
    {figure.trail.map(posting => posting_row(posting, chart))}
    </tbody>
    """
}

fn posting_row(posting: Posting, chart: Chart) -> Html {
  account = posting.source.account
  """
    <tr><td><a href="#line-{account.line}">Line&nbsp;{account.line}</a></td>
    <td>{account.id.title()}</td><td>{posting.explain(chart)}</td>
    <td class="amount">{show_percent(posting.portion.percent)} of {show_balance(account.balance)}</td>
    <td class="amount">{show_balance(posting.portion.amount)}</td></tr>
    """
}

fn line_row(line: Line) -> Html {
  """
    <tr id="line-{line.row.line}"><td class="amount">{line.row.line}</td>
    <td class="quoted">{line.row.text}</td><td>{describe(line.reading)}</td></tr>
    """
}
