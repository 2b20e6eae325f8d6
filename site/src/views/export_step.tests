import json
import test_tabs { BrowserTab, css }
import ../books/account { AccountId }
import ../books/category { Category }
import ../books/chart { Chart }
import ../intake { Intake }
import ../mapping/rule_book { RuleBook }
import ../mapping/rules { Treatment }
import ./helpers {
  balances, column, confirm_signs, export_all, open_saved, paste, pick_category, see_balances,
  try_sample,
}

with test_tabs

test "the bakery can't be exported until it's decided, and its figures lead back to its lines" {
  tab = confirm_signs(try_sample("Juniper Street Bakery"))
  tab.click("Send 6300 Equipment repairs to Repairs and maintenance, as rule 31 would")
  pick_category(tab, "Category for 9100 Ask Maria", "X90")
  expect tab.is_disabled("See the balances") and tab.is_disabled("Export")
  tab.click("Send 6400 Van insurance to Insurance, as rule 29 would")
  tab.click("See the balances")

  expect tab.texts(css(".highlights dd")) == ["161,891.42", "90,199.38", "161.48", "71,530.56"]
  expect tab.is_visible("Net income")
  expect tab.texts(css("#trail .amount"))
    == ["184,639.19 Dr", "131,580.62 Dr", "12,944.10 Dr", "30,240.04 Dr", "9,874.43 Dr"]

  tab.click("Trail of Long-term debt")
  expect tab.texts(css("#trail .amount")) == ["50,000.01 Cr", "50,000.01 Cr"]
  expect tab.texts(css("#trail small"))
    == ["80% of 62,500.01 Cr · Rule 42: “loan”, with an odd cent"]
  expect tab.texts(css(".source span")) == ["Line 16", "2700 Harbor Credit Union loan 62,500.01"]
}

const uneven = "Cash,70.00\nRent,30.00\nRent rebate,-45.00\nSales,-55.01"
const accept_rebate = "Send Rent rebate to Rent and utilities, as rule 26 would"

test "an imbalance shows in the totals, and has no row of its own" {
  tab = confirm_signs(paste(uneven))
  tab.click(accept_rebate)
  tab.click("See the balances")
  expect tab.texts(css(".balances .category"))
    == ["Cash and equivalents", "Revenue", "Rent and utilities"]
  expect column(tab, "Balances", 2) == ["70.00", "", "", "70.00"]
  expect column(tab, "Balances", 3) == ["", "55.01", "15.00", "70.01"]
  expect tab.texts(css(".footnotes small")) == [
    "Out of balance: credits exceed debits by 0.01",
    "Each total is 30.00 below the client's, because debits and credits in one category are netted",
  ]
  expect tab.is_visible("This category normally has a debit balance.")
}

test "every export reports an imbalance" {
  tab = confirm_signs(paste(uneven))
  tab.click(accept_rebate)
  tab.click("See the balances")
  tab.type("Client's name", "A B")
  exports = export_all(tab)
  expect exports.file_names == ["a-b-balances.csv", "a-b-trail.csv", "a-b-workpaper.html"]
  expect exports.balances.contains("R10,Revenue,Income,,55.01,line 4")
  expect exports.trail.contains(`"R10","Revenue","","55.01","4","Sales","100%"`)
  expect exports.all_say("credits exceed debits by 0.01")
  expect exports.copied.contains("\tOut of balance: credits exceed debits by 0.01\t")
}

test "a loss is called a loss" {
  tab = confirm_signs(paste("Cash,-3\nRent,10\nSales,-7"))
  tab.click("See the balances")
  expect tab.is_visible("Net loss")
  expect tab.texts(css(".highlights dd")) == ["0.00", "3.00", "0.00", "3.00"]
}

test "all 500 categories get a row above the totals, even one that's called Total" {
  set_time_limit(240s)
  var chart = Chart.standard()
  categories = List.filled_by(500, i => Category {
    id: chart.new_id(offset: i),
    code: "{i}",
    label: if i == 7 { "Total" } else { "Own {i}" },
    section: :assets,
    side: :debit,
  })

  chart.change(categories)

  var intake =
    Intake(RuleBook {}, text: List.filled_by(500, i => "{1000 + i},Item,{i + 1}.00").join("\n"))
  for i, category in categories {
    intake.map_by_hand(
      [AccountId { number: "{1000 + i}", name: "Item" }],
      Treatment.all_to(category.id),
    )
  }

  tab = open_saved(json.object().put("intake", intake).put("chart", chart).finish())
  expect see_balances(confirm_signs(tab))
    == List.filled_by(500, i => "{categories[i].label} {i + 1}.00/") + ["Total 125,250.00/0.00"]
}

fn export_of(lines: Str) -> BrowserTab {
  tab = confirm_signs(paste("Account,Debit,Credit\n{lines}"))
  tab.click("See the balances")
  tab
}

fn in_whole_units(lines: Str) -> BrowserTab {
  tab = export_of(lines)
  tab.click("Whole units")
  tab
}

fn footnotes(tab: BrowserTab) -> List<Text> { tab.texts(css(".footnotes small")) }

const with_cents = "Checking,900.50,\nRent,199.49,\nSales,,1099.99"

test "whole units round the table, the CSV and the copy, and leave the other exports alone" {
  set_time_limit(120s)
  tab = export_of(with_cents)
  exact = export_all(tab)
  tab.click("Whole units")
  expect balances(tab) == [
    "Cash and equivalents 901/",
    "Revenue /1,100",
    "Rent and utilities 199/",
    "Total 1,100/1,100",
  ]
  expect footnotes(tab) == ["In balance: debits equal credits", "Rounded to whole units"]

  rounded = export_all(tab)
  rows: List<Text> = [
    "Code,Category,Section,Debit,Credit,Source",
    "A10,Cash and equivalents,Assets,901,,line 2",
    "R10,Revenue,Income,,1100,line 4",
    "X30,Rent and utilities,Expenses,199,,line 3",
    ",Total,,1100,1100,",
    ",In balance: debits equal credits,,,,",
    ",Rounded to whole units,,,,",
  ]
  expect rounded.file_names == ["balances-whole-units.csv", "trail.csv", "workpaper.html"]
  expect rounded.balances.lines().map(line => Text(line)) == rows
  expect rounded.copied.lines().map(line => line.replace("\t", ",")) == rows
  expect rounded.trail == exact.trail and rounded.workpaper == exact.workpaper

  tab.click("Whole units")
  expect export_all(tab) == exact and exact.file_names[0] == "balances.csv"
}

test "a category is rounded once, and its trail, the sums above and the picture stay in cents" {
  tab = in_whole_units("Checking,10.40,\nSavings,10.40,\nSales,,20.80")
  expect balances(tab) == ["Cash and equivalents 21/", "Revenue /21", "Total 21/21"]
  expect tab.texts(css("#trail .amount")) == ["20.80 Dr", "10.40 Dr", "10.40 Dr"]
  expect tab.texts(css(".highlights dd")) == ["20.80", "0.00", "0.00", "20.80"]
  expect tab.texts(css(".totals dd")) == ["20.80", "20.80"]
  tab.click("Flow")
  expect footnotes(tab) == ["In balance: debits equal credits"]
}

test "halves go up on both sides, and a figure that rounds to 0 keeps its row and its column" {
  tab = in_whole_units("Checking,2.50,\nPostage,0.40,\nSales,,2.50\nInterest income,,0.40")
  expect balances(tab) == [
    "Cash and equivalents 3/",
    "Revenue /3",
    "Other income /0",
    "Office and administration 0/",
    "Total 3/3",
  ]
}

test "the first remark gives an imbalance in whole units" {
  tab = in_whole_units("Checking,500.25,\nSales,,480.25")
  expect balances(tab).last() == "Total 500/480"
  expect footnotes(tab) == ["Out of balance: debits exceed credits by 20", "Rounded to whole units"]
}

test "the switch is undone in one step, outlasts a reload, and is off for a new client" {
  set_time_limit(120s)
  tab = in_whole_units(with_cents)
  tab.click("Undo")
  expect not tab.is_checked("Whole units")
  expect balances(tab)[0] == "Cash and equivalents 900.50/"

  tab.click("Whole units")
  tab.reload()
  expect tab.is_checked("Whole units")
  expect balances(tab)[0] == "Cash and equivalents 901/"

  tab.click("New client")
  tab.click("Clear and start")
  tab.paste("Trial balance", "Account,Debit,Credit\n{with_cents}")
  expect see_balances(confirm_signs(tab))[0] == "Cash and equivalents 900.50/"
  expect not tab.is_checked("Whole units")
}

test "in whole units, a client who balances to the cent is told from one who's out by 1.00" {
  set_time_limit(120s)
  out_by_one = "Out of balance: debits exceed credits by 1"
  tab = confirm_signs(paste("""
    No,Account,Debit,Credit
    1000,Bank,9.65,
    5000,Flour,2.00,
    5010,Sugar,,1.25
    4000,Sales,,10.40
    """))
  tab.click("See the balances")
  netted = "1.25 below the client's, because debits and credits in one category are netted"
  expect footnotes(tab) == ["In balance: debits equal credits", "Each total is {netted}"]

  tab.click("Whole units")
  expect balances(tab)
    == ["Cash and equivalents 10/", "Revenue /10", "Cost of sales 1/", "Total 11/10"]
  expect footnotes(tab) == [
    out_by_one,
    "In balance: debits equal credits before rounding",
    "Before rounding, each total is {netted}",
    "Rounded to whole units",
  ]

  tab.click("Paste")
  tab.type("Trial balance", "Account,Debit,Credit\nChecking,22.00,\nSales,,21.00")
  confirm_signs(tab).click("See the balances")
  expect footnotes(tab) == [out_by_one, "Rounded to whole units"]
}
