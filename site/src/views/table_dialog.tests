import test_tabs { css, open_tab }
import ./helpers {
  column, confirm_signs, export_all, give_our_answers, offer_chart, our_balances, our_chart,
  our_sheet, paste, pick_category, see_balances, use_our_chart,
}

with test_tabs

test "a replacement suggests only a namesake, keeps the signs, and is one step of Undo" {
  set_time_limit(180s)
  tab = confirm_signs(paste(our_sheet))
  offer_chart(tab, our_chart)
  expect tab.is_visible("1 of 36 answered") and tab.value("Successor of Insurance") == "Insurance"
  give_our_answers(tab)
  tab.click("Back to the client")
  expect see_balances(tab) == our_balances
  expect tab.texts(css(".balances .code")) == ["0100", "0200", "0400", "X50", "X20"]

  tab.click("Undo")
  expect tab.texts(css("h2")).has("36 categories")
  tab.click("Map")
  expect see_balances(tab)[3..5] == ["Payroll and benefits 310.00/", "Rent and utilities 200.00/"]
}

test "with no successor for negatives, a rule places nothing, even once a namesake is added" {
  set_time_limit(180s)
  tab = use_our_chart(confirm_signs(paste(our_sheet)), except: "Bank overdraft")
  tab.click("Add a category")
  tab.type("Code", "L10")
  tab.type("Name", "Bank overdraft")
  tab.type("Section", "Liabilities")
  tab.click("Save category")
  tab.click("Map")
  expect column(tab, "Accounts", 4)[..3] == ["Waiting", "Waiting", "Overheads"]
  expect column(tab, "Accounts", 5)[..2]
    == List.filled(2, "Rule 13 names Bank overdraft, which is missing from the chart")
  expect tab.texts(css(".rival span"))
    == List.filled(2, "Bank, or Bank overdraft (missing) when negative")
  expect tab.is_disabled("Export") and tab.count(css("button.rival")) == 0

  tab.click("Chart")
  pick_category(tab, "Successor of Bank overdraft", "0200")
  tab.click("Map")
  expect see_balances(tab) == our_balances
}

test "a new client's rules, and the standard ones, follow the successors" {
  set_time_limit(180s)
  tab = use_our_chart(confirm_signs(paste(our_sheet)))
  tab.reload()
  tab.click("New client")
  tab.click("Clear and start")
  tab.paste(
    "Trial balance",
    "No,Account,Debit,Credit\n5000,Advertising,70.00,\n6100,Office rent,30.00,\n4000,Sales,,100.00",
  )
  confirm_signs(tab)
  for _ in 0..2 {
    expect column(tab, "Accounts", 4) == ["Waiting", "Waiting", "Turnover"]
    expect column(tab, "Accounts", 5)[..2]
      == ["Rule 27 names Marketing, which is missing from the chart", "2 rules of rank 3 claim it"]
    expect tab.texts(css(".rival span"))
      == ["Marketing (missing)", "Overheads", "Office and administration (missing)"]
    expect tab.texts(css("button.rival small")) == ["Rule 26: “rent”"]
    tab.click("More for the rules")
    tab.click("Go back to the standard rules")
  }
}

test "shares of a split by hand that meet become one" {
  set_time_limit(180s)
  tab = confirm_signs(paste("Account,Debit,Credit\nShared costs,100.01,\nSales,,100.01"))
  tab.click("Edit Shared costs")
  for i, name in ["rent and", "payroll", "insurance"] {
    if i > 0 { tab.click("Split off a share") }
    pick_category(tab, "Category {i + 1}", name)
  }

  for i, percent in ["33.33", "33.33", "33.34"] { tab.type("Percentage {i + 1}", percent) }
  expect tab.texts(css(".outcome .amount")) == ["33.33 Dr", "33.33 Dr", "33.35 Dr"]
  tab.click("Map by hand")
  use_our_chart(tab).click("Map")
  expect tab.texts(css(".portions > div"))
    == ["Overheads 66.66% · 66.67 Dr", "Insurance 33.34% · 33.34 Dr", "Turnover"]

  tab.click("See the balances")
  tab.click("Trail CSV")
  expect tab.downloads()[0].text().lines()[2..4].map(line => line.split(',').list()[..7].join("|"))
    == ["X50|Insurance|33.34||2|Shared costs|33.34%", "X20|Overheads|66.67||2|Shared costs|66.66%"]
}

test "a removal and an edit reach the exports, and the downloaded chart opens as itself" {
  set_time_limit(180s)
  tab = confirm_signs(
    paste(
      "Account,Debit,Credit\nEquipment,1000.00,\nAccumulated depreciation,,300.00\nSales,,700.00"
    )
  )
  tab.click("Chart")
  tab.click("Remove Accumulated depreciation")
  pick_category(tab, "Successor of Accumulated depreciation", "property")
  tab.click("Remove the category")
  tab.click("Map")
  expect column(tab, "Accounts", 5)[1]
    == "It's a credit, but rule 3 is for Property and equipment, which is normally a debit"
  tab.click("Send Accumulated depreciation to Property and equipment, as rule 3 would")
  expect see_balances(tab)[0] == "Property and equipment 700.00/"

  tab.click("Chart")
  tab.click("Edit Property and equipment")
  tab.type("Code", "0150")
  tab.type("Name", `Plant, "net" <b>`)
  for button in ["Save category", "Download the chart", "Export"] { tab.click(button) }
  chart_file = tab.downloads()[0]
  exports = export_all(tab)
  expect exports.balances.contains(`0150,"Plant, ""net"" <b>",Assets,700.00,,`)
  expect exports.trail.contains(`0150,"Plant, ""net"" <b>",1000.00,,2,`)
  expect exports.workpaper.contains(
    ">0150 Plant, &quot;net&quot; &lt;b&gt;</th>\n<th class=\"amount\">700.00 Dr<"
  )

  tab.click("Chart")
  tab.click("Replace the chart…")
  tab.add_file("chart.csv", "text/csv", chart_file.text().bytes)
  tab.drop_files("Chart table", ["chart.csv"])
  expect tab.is_visible("35 of 35 answered")
  for name in column(tab, "Successors", 2) { expect tab.value("Successor of {name}") == name }
  for button in ["Replace the chart", "Export"] { tab.click(button) }
  expect export_all(tab).balances == exports.balances
}

test "a bad table is refused with its lines, and so is removing the last category" {
  set_time_limit(180s)
  tab = open_tab("/")
  offer_chart(
    tab,
    "Code,Category,Section,Side\na1,Bank,Assets,\nA1,Till,Assets,\n40,Fees,Revenue,\n50,,Expenses,\n60,Rent,Expenses,Left",
  )
  expect tab.texts(css(".problems li")).map(it => Text(it.cut(':').0))
    == ["Line 3", "Line 4", "Line 5", "Line 6"]
  tab.click("Cancel")
  expect tab.texts(css("h2")).has("36 categories") and tab.is_disabled("Undo")

  offer_chart(tab, "Code,Category,Section,Side\n1,Bank,Assets,")
  tab.click("Replace the chart")
  tab.click("Remove Bank")
  expect tab.is_visible("A chart has to have at least one category.")
  expect column(tab, "Categories", 2) == ["Bank"]
}

test "a long chart's successors are in pages, and an answer on any of them counts" {
  set_time_limit(180s)
  table = "Code,Category,Section,Side\n{List.filled_by(60, i => "{i},Own {i},Assets,").join("\n")}"
  tab = confirm_signs(paste("Inventory,5"))
  offer_chart(tab, table)
  pick_category(tab, "Successor of Inventory", "Own 59")
  tab.click("Replace the chart")

  offer_chart(tab, table)
  expect tab.is_visible("60 of 60 answered")
  tab.click(css("dialog [aria-label='Next page']"))
  pick_category(tab, "Successor of Own 59", "Own 7")
  tab.click("Replace the chart")
  tab.click("Map")
  expect column(tab, "Accounts", 4) == ["Own 7"]
}
