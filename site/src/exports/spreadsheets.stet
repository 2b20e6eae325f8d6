// The report as CSV. Remarks go below the figures as words, so that none can pass for an entry.
import csv
import ../books/money { Money, Side }
import ../mapping/split { show_percent }
import ./report { Report }

pub fn balances(report: Report, separator: csv.Separator = ',') -> Text {
  var sheet = csv.Writer.for_people(separator)
  sheet.write_row(["Code", "Category", "Section", "Debit", "Credit", "Source"])
  for figure in report.statement.figures {
    category = figure.category
    sheet.write_row([
      category.code, category.label, category.section.label,
      cell(:debit, figure.balance), cell(:credit, figure.balance), figure.cite_lines(),
    ])
  }

  sheet.write_row(["", "Total", "", "{report.totals.debits}", "{report.totals.credits}", ""])
  for remark in report.remarks() { sheet.write_row(["", remark, "", "", "", ""]) }
  sheet.take_text()
}

const trail_headings: List<Text> = [
  "Code", "Category", "Debit", "Credit", "Line", "Account", "Share", "Why", "As pasted",
]

pub fn trail(report: Report) -> Text {
  var sheet = csv.Writer.for_people(',')
  sheet.write_row(trail_headings)
  for figure in report.statement.figures {
    for posting in figure.trail {
      (account, portion) = (posting.source.account, posting.portion)
      sheet.write_row([
        figure.category.code,
        figure.category.label,
        cell(:debit, portion.amount),
        cell(:credit, portion.amount),
        "{account.line}",
        account.id.title(),
        show_percent(portion.percent),
        posting.explain(report.chart),
        report.quote(posting),
      ])
    }
  }

  for remark in report.remarks() {
    sheet.write_row(trail_headings.map(heading => if heading == "Category" {
      copy remark
    } else {
      ""
    }))
  }

  sheet.take_text()
}

fn cell(side: Side, balance: Money) -> Text {
  if side.part_of(balance) is some(amount) { "{amount}" } else { "" }
}
