import test_tabs { css, open_tab }
import ./views/helpers {
  column, confirm_signs, export_all, paste, pick_category, try_sample, use_our_chart,
}

with test_tabs

test "what's been entered outlasts a reload" {
  set_time_limit(120s)
  tab = open_tab("/")
  tab.type("Client's name", "Acme")
  tab.type("Trial balance", "Cash,5\nSales,-5")
  tab.reload()
  expect tab.value("Client's name") == "Acme"
  expect tab.value("Trial balance") == "Cash,5\nSales,-5"
}

test "a reload comes back to the same step, with its decisions" {
  set_time_limit(120s)
  tab = confirm_signs(paste("Cash,5\nMystery,-5"))
  pick_category(tab, "Category for Mystery", "revenue")
  tab.reload()
  expect column(tab, "Accounts", 4) == ["Cash and equivalents", "Revenue"]
}

test "undo goes back to where a change was made, and redo makes it again" {
  tab = confirm_signs(paste("Cash,5\nMystery,-5"))
  pick_category(tab, "Category for Mystery", "revenue")
  tab.click("Paste")
  tab.press("ctrl+z")
  expect column(tab, "Accounts", 4) == ["Cash and equivalents", "Waiting"]
  expect tab.is_disabled("Export")
  tab.click("Redo")
  expect tab.is_enabled("Export") and tab.is_disabled("Redo")
}

test "only the last 100 changes can be undone" {
  set_time_limit(240s)
  tab = confirm_signs(paste("Checking,5.50\nSales,-5.50"))
  tab.click("See the balances")
  for _ in 0..101 { tab.click("Whole units") }
  for _ in 0..100 { tab.click("Undo") }
  expect tab.is_disabled("Undo") and tab.is_checked("Whole units")
}

test "typing is undone as one step, apart from the paste before it" {
  tab = paste("Cash,5\nSales,-5")
  for key in ["0", "0"] { tab.press(key) }
  expect tab.value("Trial balance") == "Cash,5\nSales,-500"
  tab.click("Undo")
  expect tab.value("Trial balance") == "Cash,5\nSales,-5"
  tab.click("Undo")
  expect tab.value("Trial balance") == "" and tab.is_disabled("Undo") and tab.is_enabled("Redo")
}

test "undoing a paste of the same size brings back what was typed before it" {
  tab = paste("Cash,5\nSales,-5")
  for key in ["0", "0"] { tab.press(key) }
  tab.press("ctrl+a")
  tab.paste("Trial balance", "Bank,7\nRents,-7")
  tab.click("Undo")
  expect tab.value("Trial balance") == "Cash,5\nSales,-500"
}

test "a new client gets the last one's rules only if they were kept, and never its decisions" {
  set_time_limit(120s)
  keeps_rules = each(false, true)
  tab = confirm_signs(try_sample("Juniper Street Bakery"))
  pick_category(tab, "Category for 9100 Ask Maria", "X90")
  if keeps_rules {
    tab.click("More for the rules")
    tab.click("Start new clients with these rules")
  }

  tab.click("New client")
  tab.click("Clear and start")
  expect tab.value("Client's name") == ""
  tab.paste("Trial balance", "6100,Rent,10\n9100,Ask Maria,-10")
  confirm_signs(tab)
  expect tab.count(css(".portions .category")) == if keeps_rules { 2 } else { 1 }
  expect tab.is_visible("1 account waits for your decision")
}

test "a decision by hand doesn't pass to another account of the same name" {
  set_time_limit(120s)
  tab = confirm_signs(paste("Assets\nOther,5\nExpenses\nOther,7\nSales,-12"))
  tab.click(css("tbody tr:nth-child(1) button"))
  pick_category(tab, "Category 1", "other assets")
  tab.click("Map by hand")
  pick_category(tab, "Category for Other", "other expenses")

  tab.click("Paste")
  tab.click("Leave out line 2")
  expect column(confirm_signs(tab), "Accounts", 4) == ["Other expenses", "Revenue"]

  tab.click("Paste")
  tab.type("Trial balance", "")
  tab.reload()
  tab.type("Trial balance", "Expenses\nOther,7\nSales,-7")
  expect column(confirm_signs(tab), "Accounts", 4) == ["Other expenses", "Revenue"]
}

test "two tabs keep each other's decisions, and neither can undo the other's" {
  set_time_limit(120s)
  first = confirm_signs(paste("Riddle,5\nMystery,-5"))
  second = open_tab("/")
  second.click("Map")
  first.click("Edit Riddle")
  pick_category(first, "Category 1", "inventory")
  pick_category(second, "Category for Mystery", "revenue")
  first.click("Map by hand")
  expect column(first, "Accounts", 4) == ["Inventory", "Revenue"]
  expect column(second, "Accounts", 4) == ["Inventory", "Revenue"]
  expect second.is_disabled("Undo")
}

test "two thousand accounts of the largest size are all counted" {
  set_time_limit(120s)
  pairs = List.filled_by(1000, i => "Cash {i}\t999,999,999,999.99\nSales {i}\t-999,999,999,999.98")
  tab = confirm_signs(paste(pairs.join("\n")))
  tab.click("See the balances")
  expect column(tab, "Balances", 2) == ["999,999,999,999,990.00", "", "999,999,999,999,990.00"]
  expect tab.texts(css(".verdict")) == ["Out of balance: debits exceed credits by 10.00"]
  tab.click("Whole units")
  expect column(tab, "Balances", 3) == ["", "999,999,999,999,980", "999,999,999,999,980"]
}

test "every step fits a phone" {
  set_time_limit(120s)
  tab = try_sample("Nordlys Design Studio")
  tab.resize(390, 800)
  for button in [
    "Check the signs", "Confirm signs", "Rules", "See the balances", "Flow", "Paste", "Chart",
  ] {
    tab.click(button)
    expect not tab.overflows_horizontally(css("html"))
  }
}

test "nothing that's pressed at random breaks the page" {
  set_time_limit(300s)
  tab = confirm_signs(try_sample(each("Juniper Street Bakery", "Nordlys Design Studio")))
  tab.run_random_steps(60)
}

test "nothing that's pressed at random breaks a chart that has missing categories" {
  set_time_limit(300s)
  use_our_chart(confirm_signs(try_sample("Juniper Street Bakery"))).run_random_steps(60)
}

test "README.md's example gives the Balances CSV that it shows" {
  set_time_limit(120s)
  tab = confirm_signs(paste("""
    No,Account,Debit,Credit
    1000,Checking,900.00,
    1010,Savings,,40.00
    4000,Sales,,1260.00
    6100,Rent,300.00,
    6400,Van insurance,100.00,
    ,Total,1300.00,1300.00
    """))
  expect tab.is_visible("1 account waits for your decision")
  expect tab.is_visible("2 rules of rank 3 claim it")
  tab.click("Send 6400 Van insurance to Insurance, as rule 29 would")
  tab.click("See the balances")
  expect export_all(tab).balances.lines() == [
    "Code,Category,Section,Debit,Credit,Source",
    "A10,Cash and equivalents,Assets,900.00,,line 2",
    "L10,Bank overdraft,Liabilities,,40.00,line 3",
    "R10,Revenue,Income,,1260.00,line 4",
    "X30,Rent and utilities,Expenses,300.00,,line 5",
    "X45,Insurance,Expenses,100.00,,line 6",
    ",Total,,1300.00,1300.00,",
    ",In balance: debits equal credits,,,,",
  ]
}
