import test_tabs { BrowserTab, css, open_tab }
import ./helpers { column, confirm_signs, open_saved, paste, see_balances }

with test_tabs

// Each category on the Chart screen, as in "A10|Cash and equivalents|Assets|Debit".
fn listed(tab: BrowserTab) -> List<Text> {
  cells = [1, 2, 3, 4].map(position => column(tab, "Categories", position))
  List.filled_by(cells[0].size, row => cells.map(it => it[row]).join("|"))
}

test "a category is added with nothing pasted, and outlasts a reload and a new client" {
  set_time_limit(120s)
  tab = open_tab("/")
  tab.click("Chart")
  expect listed(tab).size == 36 and listed(tab)[6] == "A65|Accumulated depreciation|Assets|Credit"

  tab.click("Add a category")
  tab.type("Code", " l10 ")
  tab.type("Name", " Grants ")
  tab.type("Section", "Income")
  expect tab.is_visible("The code is the same as that of L10 Bank overdraft.")
  expect tab.is_disabled("Save category")
  tab.type("Code", " 0450 ")
  tab.click("Save category")
  expect listed(tab)[22..25] == [
    "R90|Other income|Income|Credit",
    "0450|Grants|Income|Credit",
    "X10|Cost of sales|Expenses|Debit",
  ]

  tab.click("New client")
  tab.click("Clear and start")
  expect tab.value("Trial balance") == ""
  tab.reload()
  tab.click("Chart")
  expect listed(tab)[23] == "0450|Grants|Income|Credit"
}

test "an edited category keeps its mappings, and is checked by its new section and side" {
  set_time_limit(120s)
  tab = confirm_signs(paste("1000,Checking,50\n6000,Rent,20\n4000,Sales,-70"))
  tab.click("Chart")
  tab.click("Edit Cash and equivalents")
  tab.type("Normal side", "Credit")
  tab.click("Save category")
  tab.click("Edit Rent and utilities")
  tab.type("Name", "Premises")
  tab.type("Section", "Assets")
  tab.click("Save category")
  tab.click("Back to the client")
  expect column(tab, "Accounts", 4) == ["Bank overdraft Negative", "Waiting", "Revenue"]
  expect column(tab, "Accounts", 5)[1] == "Its number suggests expenses, but rule 26 is for assets"

  tab.click("Undo")
  expect tab.is_visible("The firm's chart")
  tab.click("Map")
  expect see_balances(tab)
    == ["Bank overdraft 50.00/", "Revenue /70.00", "Rent and utilities 20.00/", "Total 70.00/70.00"]
}

const saved_before_charts = `
  {"has_old_ids":false,"intake":{"convention":"negative_credits",
  "source":{"text":"Cash,-100\nRent,100.01\nOther,-0.01"},
  "book":{"next_id":2,"rules":[{"id":1,"pattern":{"keywords":["cash"]},"rank":3,
    "treatment":{"split":{"shares":[{"category":"cash","percent":100}]},"when_negative":"overdraft"}}]},
  "by_hand":[
    [{"number":"","name":"Rent"},{"split":{"shares":[{"category":"office","percent":70},{"category":"occupancy","percent":30}]}}],
    [{"number":"","name":"Other"},{"split":{"shares":[{"category":"other_income","percent":100}]}}]
  ]}}
  `

test "work that was saved before there were charts opens with the 36 categories and its figures" {
  set_time_limit(120s)
  tab = open_saved(saved_before_charts)
  tab.click("Chart")
  expect tab.texts(css("h2")).has("36 categories")
  tab.click("Map")
  expect see_balances(tab) == [
    "Bank overdraft /100.00",
    "Other income /0.01",
    "Rent and utilities 30.00/",
    "Office and administration 70.01/",
    "Total 100.01/100.01",
  ]
}
