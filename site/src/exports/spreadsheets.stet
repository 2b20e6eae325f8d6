// The report as CSV. Remarks go below the figures as words, so that none can pass for an entry.
import csv
import ../books/money { Money, Precision, Side }
import ../mapping/split { show_percent }
import ./report { Report }

pub fn balances(
  report: Report,
  separator: csv.Separator = ',',
  precision: Precision = :cents,
) -> Text {
  var sheet = csv.Writer.for_people(separator)
  sheet.write_row(["Code", "Category", "Section", "Debit", "Credit", "Source"])
  for figure in report.statement.figures {
    category = figure.category
    sheet.write_row([
      category.code,
      category.label,
      category.section.label,
      cell(figure.amount_on(:debit, precision), precision),
      cell(figure.amount_on(:credit, precision), precision),
      figure.cite_lines(),
    ])
  }

  totals = report.totals_in(precision)
  (debits, credits) = (precision.write(totals.debits), precision.write(totals.credits))
  sheet.write_row(["", "Total", "", debits, credits, ""])
  for remark in report.remarks_in(precision) { sheet.write_row(["", remark, "", "", "", ""]) }
  sheet.take_text()
}

const trail_headings: List<Text> = [
  "Code", "Category", "Debit", "Credit", "Line", "Account", "Share", "Why", "As pasted",
]

pub fn trail(report: Report) -> Text {
  var sheet = csv.Writer.for_people(',')
  sheet.write_row(trail_headings)
  for figure in report.statement.figures {
    for posting in figure.trail {
      (account, portion) = (posting.source.account, posting.portion)
      sheet.write_row([
        figure.category.code,
        figure.category.label,
        cell(Side.debit.part_of(portion.amount), :cents),
        cell(Side.credit.part_of(portion.amount), :cents),
        "{account.line}",
        account.id.title(),
        show_percent(portion.percent),
        posting.explain(report.chart),
        report.quote(posting),
      ])
    }
  }

  for remark in report.remarks() {
    sheet.write_row(trail_headings.map(heading => if heading == "Category" {
      copy remark
    } else {
      ""
    }))
  }

  sheet.take_text()
}

fn cell(amount: Money?, precision: Precision) -> Text {
  if amount is some(given) { precision.write(given) } else { "" }
}
