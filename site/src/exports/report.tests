import csv
import ../books/category { Category }
import ../mapping/placement { place_all }
import ../reading/doubt { LineId }
import ../reading/helpers { pasted, sheet_of }
import ../samples/samples { Sample }
import ./spreadsheets
import ./workpaper { workpaper }

// This uses the bakery's rules, which split the numbers from 6100 to 6199 by 70 to 30.
fn report_for(
  text: Str,
  choice: Choice = :needless,
  confirmed: Convention? = :negative_credits,
  chart: Chart = Chart.standard(),
) -> Report? {
  var intake = pasted(text)
  intake.answer_doubts([LineId { text: "9,Memo,?" }], :leave_out)
  sheet = sheet_of(intake)
  accounts = Convention.negative_credits.accounts(sheet.entries(), Map())
  placements = place_all(accounts, Sample.bakery.book(chart).rules, Map(), chart)
  Report.of(
    Origin { client: "Tom & Zoë / Co.", choice, convention: confirmed, lines: sheet.lines },
    placements,
    chart,
  )
}

fn uneven_report() -> Report {
  report_for("1000,Bank,-1200.00\n\n6100,Rent,1000.01\n5000,Flour,199.98\n9,Memo,?")
    else panic("nothing waits")
}

expect report_for("1000,Bank,5\n9000,Mystery,-5") is none
expect uneven_report().file_name("trail.csv") == "tom-zoe-co-trail.csv"

test "there's no report while the columns, the signs or a line is in question" {
  even = "1000,Bank,5\n4000,Sales,-5"
  expect report_for(even) is not none
  expect report_for(even, choice: :open) is none
  expect report_for(even, confirmed: none) is none
  expect report_for("{even}\n6100,Rent,#REF!") is none
}

test "a sheet with no accounts isn't reported as in balance" {
  expect report_for(each("", "Hello", "9,Memo,?", "Name,Debit,Credit\nBank,?,\nSales,,?")) is none
}

test "placements that miss an account, repeat one or add one aren't those of the lines" {
  report = report_for("1000,Bank,5\n4000,Sales,-5") else panic("nothing waits")
  (bank, sales) =
    (report.statement.figures[0].trail[0].source, report.statement.figures[1].trail[0].source)
  expect are_placements_of([bank, sales], report.origin.lines)

  wrong: List<List<Placement>> = [[bank], [bank, bank], [sales, bank], [bank, sales, sales]]
  for placements in wrong {
    expect not are_placements_of(placements, report.origin.lines)
  }
}

test "the balances report an imbalance of a cent, and have no entry for it" {
  expect spreadsheets.balances(uneven_report()).lines() == [
    "Code,Category,Section,Debit,Credit,Source",
    "L10,Bank overdraft,Liabilities,,1200.00,line 1",
    `X10,Cost of sales,Expenses,899.99,,"lines 3, 4"`,
    "X30,Rent and utilities,Expenses,300.00,,line 3",
    ",Total,,1199.99,1200.00,",
    ",Out of balance: credits exceed debits by 0.01,,,,",
    `,"Line 5 was left out by hand: 9,Memo,?",,,,`,
  ]
}

test "the trail leads from each figure to the client's lines" {
  rows = csv.rows(spreadsheets.trail(uneven_report()), ',')
  expect rows[1..].map(row => row.join("|")) == [
    "L10|Bank overdraft||1200.00|1|1000 Bank|100%|Rule 13: “bank”, moved because it's negative|1000,Bank,-1200.00",
    "X10|Cost of sales|700.01||3|6100 Rent|70%|Rule 41: numbers 6100–6199, with an odd cent|6100,Rent,1000.01",
    "X10|Cost of sales|199.98||4|5000 Flour|100%|Rule 39: numbers 5000–5999|5000,Flour,199.98",
    "X30|Rent and utilities|300.00||3|6100 Rent|30%|Rule 41: numbers 6100–6199|6100,Rent,1000.01",
    "|Out of balance: credits exceed debits by 0.01|||||||",
    "|Line 5 was left out by hand: 9,Memo,?|||||||",
  ]
}

test "the workpaper reports the imbalance, and each of its links leads somewhere" {
  page = workpaper(uneven_report()).text()
  expect page.contains("<p>Out of balance: credits exceed debits by 0.01</p>")
  expect page.contains(
    "Cost of sales</a></td>\n<td class='amount'>899.99</td><td class='amount'></td>"
  )
  expect page.contains("70% of 1,000.01 Dr</td>\n<td class=\"amount\">700.01 Dr</td>")

  targets = page.split_text(`href="#`)[1..].map(rest => Text(rest.cut('"').0))
  expect targets == ["trail-L10", "trail-X10", "trail-X30", "line-1", "line-3", "line-4", "line-3"]
  expect targets.all(target => page.contains("id=\"{target}\""))
}

test "a client's text can't run as a formula or a script" {
  report = report_for("=cmd() <script> bank\t5") else panic("nothing waits")
  expect spreadsheets.trail(report).contains("'=cmd()")
    and not spreadsheets.trail(report).contains(",=")
  expect workpaper(report).text().contains("&lt;script&gt;")
  expect not workpaper(report).text().contains("<script>")
}

// The text of each table row in a page, with a bar between its cells.
fn table_rows(page: Str) -> List<Text> {
  page.split_text("<tr")[1..].map(rest => {
    pieces = rest.cut_text("</tr>").0.split('<').list().map(piece => Text(piece.cut('>').1 else ""))
    pieces.filter(piece => not piece.is_blank()).join("|")
  })
}

test "the workpaper has both totals, each trail's sum and the client's own lines" {
  page = workpaper(uneven_report()).text()
  expect page.contains("debits come to 1,199.99,\nand the credits to 1,200.00.")
  expect page.contains("1,200.00. Credits are negative.</p>")
  expect table_rows(page).has(
    each(
      "L10|Bank overdraft|1,200.00",
      "Total|1,199.99|1,200.00",
      "L10 Bank overdraft|1,200.00 Cr",
      "3|6100,Rent,1000.01|Account",
      "5|9,Memo,?|Left out by hand",
    )
  )
}

test "whatever the codes are, each figure links to its own trail, and none runs as a formula" {
  var chart = Chart.standard()
  for (at, code) in [(0, "a b"), (20, "a%20b"), (25, "=a_20\"b")] {
    chart.change(chart.categories_with(Category { ..chart.categories[at], code }))
  }

  report = report_for("Bank,5\nSales,-7\nRent,2", chart: chart) else panic("nothing waits")
  page = workpaper(report).text()
  targets = page.split_text(`href="#trail-`)[1..].map(rest => Text(rest.cut('"').0))
  expect targets == ["a_20b", "a_2520b", "_3da_5f20_22b"]
  expect targets.all(target => page.contains("id=\"trail-{target}\""))
  expect csv.rows(spreadsheets.balances(report), ',')[3][0] == "'=a_20\"b"
}

fn in_whole_units(text: Str) -> List<Text> {
  report = report_for(text) else panic("nothing waits")
  spreadsheets.balances(report, precision: :whole_units).lines()[1..].map(line => Text(line))
}

test "whole units round each category once, and not its accounts or shares" {
  // The rent is split, so Cost of sales has 0.70 twice, and Rent and utilities has 0.30 twice.
  expect in_whole_units("6100,Rent,1.00\n5000,Flour,0.70\n7000,Utilities,0.30\n4000,Sales,-2.00")
    == [
      "R10,Revenue,Income,,2,line 4",
      `X10,Cost of sales,Expenses,1,,"lines 1, 2"`,
      `X30,Rent and utilities,Expenses,1,,"lines 1, 3"`,
      ",Total,,2,2,",
      ",In balance: debits equal credits,,,,",
      ",Rounded to whole units,,,,",
    ]
}

test "a figure that rounds to 0 keeps its column, and the totals add up what's shown" {
  expect in_whole_units("Bank,0.80\nAccounts payable,0.00\nSales,-0.40\nInterest income,-0.40") == [
    "A10,Cash and equivalents,Assets,1,,line 1",
    "L20,Accounts payable,Liabilities,0,,line 2",
    "R10,Revenue,Income,,0,line 3",
    "R90,Other income,Income,,0,line 4",
    ",Total,,1,0,",
    ",Out of balance: debits exceed credits by 1,,,,",
    ",In balance: debits equal credits before rounding,,,,",
    ",Rounded to whole units,,,,",
  ]
}

fn rounded_remarks(text: Str) -> List<Text> {
  (report_for(text) else panic("nothing waits")).remarks_in(:whole_units)
}

test "rounding doesn't hide the client's imbalance by canceling it, shrinking it or turning it" {
  expect rounded_remarks("Bank,500.25\nSales,-500.00") == [
    "Out of balance: debits exceed credits by 0.25 before rounding, though the rounded totals are equal",
    "Rounded to whole units",
  ]
  expect rounded_remarks("Bank,500.00\nSales,-1520.40") == [
    "Out of balance: credits exceed debits by 1,020",
    "Out of balance: credits exceed debits by 1,020.40 before rounding",
    "Rounded to whole units",
  ]
  expect rounded_remarks("Bank,0.40\nPostage,0.40\nSales,-0.50") == [
    "Out of balance: credits exceed debits by 1",
    "Out of balance: debits exceed credits by 0.30 before rounding",
    "Rounded to whole units",
  ]
}

test "the other remarks stay in cents, between the verdict and the one about rounding" {
  expect rounded_remarks(
    "1000,Bank,9.25\n5000,Flour,2.00\n5010,Sugar,-1.25\n4000,Sales,-10.00\n9,Memo,?"
  )
    == [
      "In balance: debits equal credits",
      "Before rounding, each total is 1.25 below the client's, because debits and credits in one category are netted",
      "Line 5 was left out by hand: 9,Memo,?",
      "Rounded to whole units",
    ]
}
