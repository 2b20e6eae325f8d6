import test_tabs { css }
import ./helpers { column, confirm_signs, paste, pick_category, see_balances }

with test_tabs

const sheet = "Checking,-40\nVan insurance,25\nMystery,10\nAccounts payable,5"

test "mapping waits for the signs to be confirmed, and again after the sheet is edited" {
  tab = paste(sheet)
  expect tab.is_disabled("Map")
  confirm_signs(tab)
  pick_category(tab, "Category for Mystery", "market")

  tab.click("Paste")
  tab.type("Trial balance", "Cash,1\nMystery,-1")
  expect tab.is_disabled("Map")
  confirm_signs(tab)
  expect column(tab, "Accounts", 4) == ["Cash and equivalents", "Marketing"]
}

test "a tie and an unclaimed account wait until each is decided" {
  tab = confirm_signs(paste(sheet))
  expect tab.is_visible("2 accounts wait for your decision")
  expect column(tab, "Accounts", 3) == ["40.00 Cr", "25.00 Dr", "10.00 Dr", "5.00 Dr"]
  expect column(tab, "Accounts", 4)
    == ["Bank overdraft Negative", "Waiting", "Waiting", "Prepaids and advances Negative"]
  expect column(tab, "Accounts", 5)[..3]
    == ["Rule 13: “checking”", "2 rules of rank 3 claim it", "No rule claims it"]

  tab.click("Send Van insurance to Travel and vehicles, as rule 30 would")
  expect tab.is_visible("1 account waits for your decision") and tab.is_visible("1 still waiting")
  expect tab.texts(css("nav small"))[..3] == ["4 accounts", "Credits are negative", "3 of 4 placed"]
  pick_category(tab, "Category for Mystery", "other exp")
  expect column(tab, "Accounts", 4)[1..3] == ["Travel and vehicles", "Other expenses"]
  expect tab.count(css(".attention")) == 0
}

test "a category that's half typed and left decides nothing" {
  tab = confirm_signs(paste(sheet))
  tab.type("Category for Mystery", "mark")
  tab.press("tab")
  expect tab.value("Category for Mystery") == ""
  expect tab.is_visible("2 accounts wait for your decision")
}

test "several accounts are mapped at once, and given back to the rules" {
  tab = confirm_signs(paste(sheet))
  tab.click("Select Checking")
  tab.click("Select Mystery")
  pick_category(tab, "Category for the selected accounts", "A90")
  expect column(tab, "Accounts", 4)[..3] == ["Other assets", "Waiting", "Other assets"]

  tab.click("Select Mystery")
  tab.click("Leave to the rules")
  expect column(tab, "Accounts", 4)[..3] == ["Other assets", "Waiting", "Waiting"]
}

test "a double click answers one question, and not the next as well" {
  tab = paste("Van insurance,5\nTravel insurance,-5")
  tab.double_click("Check the signs")
  expect tab.is_disabled("Map")
  tab.click("Confirm signs")
  tab.double_click("Send Van insurance to Insurance, as rule 29 would")
  expect tab.is_visible("1 account waits for your decision")
}

test "with no rules every account waits, until the standard ones are brought back" {
  tab = confirm_signs(paste(sheet))
  tab.click("Rules")
  tab.click("More for the rules")
  tab.click("Delete all the rules")
  expect tab.is_visible("There are no rules. Add one, or map each account by hand.")
  expect tab.is_visible("4 accounts wait for your decision")
  tab.click("More for the rules")
  tab.click("Go back to the standard rules")
  expect tab.is_visible("2 accounts wait for your decision")
}

const everyday_expenses = """
  1000,Checking,1000.00
  4000,Sales,-6400.00
  6000,Sales Commissions,900.00
  6010,Bank Service Charges,500.00
  6020,Equipment Rental,4000.00
  """

test "expenses whose names sound like assets or income wait, and keep the export closed" {
  tab = confirm_signs(paste(everyday_expenses))
  expect column(tab, "Accounts", 4)
    == ["Cash and equivalents", "Revenue", "Waiting", "Waiting", "Waiting"]
  expect tab.is_disabled("See the balances") and tab.is_disabled("Export")
  expect tab.texts(css(".questions div:first-child > small")) == [
    "Its number suggests expenses, but rule 23 is for income",
    "Its number suggests expenses, but rule 13 is for assets",
    "Its number suggests expenses, but rule 16 is for assets",
  ]

  pick_category(tab, "Category for 6000 Sales Commissions", "marketing")
  pick_category(tab, "Category for 6010 Bank Service Charges", "interest")
  pick_category(tab, "Category for 6020 Equipment Rental", "rent and")
  tab.click("See the balances")
  expect column(tab, "Balances", 2)[0] == "1,000.00" and column(tab, "Balances", 3)[1] == "6,400.00"
  expect tab.texts(css(".highlights dd"))[3] == "1,000.00" and tab.is_visible("Net income")
}

test "a rule that's held back doesn't give way to a range, and can be accepted in one press" {
  tab = confirm_signs(paste("""
    4100,Rent Income,-1200.00
    1300,Employee Loans,2000.00
    1010,Payroll checking,-50.00
    7100,Interest income,-10.00
    200,Sales,-740.00
    """))
  expect column(tab, "Accounts", 4)
    == ["Waiting", "Waiting", "Bank overdraft Negative", "Other income", "Revenue"]
  tab.click("Edit 4100 Rent Income")
  expect tab.texts(css(".claims .badge")) == ["Rank 3 · Against its number", "Rank 4 · Outranked"]
  tab.click("Cancel")

  tab.click("Send 1300 Employee Loans to Long-term debt, as rule 19 would")
  expect column(tab, "Accounts", 4)[..2] == ["Waiting", "Long-term debt"]
}

const number_check = "Check keywords against account numbers"

// This one is against its balance too, which the switch has no say in.
const accept_commissions = "Send 6000 Sales Commissions to Revenue, as rule 23 would"

test "the check can be turned off and undone, and a rule of rank 1 gets past it" {
  set_time_limit(120s)
  tab = confirm_signs(paste(everyday_expenses))
  tab.click(number_check)
  tab.click(accept_commissions)
  expect tab.count(css(".attention")) == 0
  tab.click("See the balances")
  expect column(tab, "Balances", 2)[0] == "1,500.00"
  for _ in 0..2 { tab.click("Undo") }
  expect tab.is_checked(number_check) and tab.is_visible("3 accounts wait for your decision")

  tab.click("Add a rule")
  tab.type("Keywords", "equipment rental")
  pick_category(tab, "Category 1", "property")
  tab.click("Save rule")
  expect column(tab, "Accounts", 4)[2..] == ["Waiting", "Waiting", "Property and equipment"]
}

test "the check stays off through a reload, and is on again for a new client" {
  set_time_limit(120s)
  tab = confirm_signs(paste(everyday_expenses))
  tab.click(number_check)
  tab.click(accept_commissions)
  tab.reload()
  expect not tab.is_checked(number_check) and tab.is_enabled("Export")

  tab.click("More for the rules")
  tab.click("Start new clients with these rules")
  tab.click("New client")
  tab.click("Clear and start")
  tab.paste("Trial balance", everyday_expenses)
  expect confirm_signs(tab).is_checked(number_check) and tab.is_disabled("Export")
  expect tab.is_visible("3 accounts wait for your decision")
}

test "digits that begin one name among many are no account number" {
  set_time_limit(120s)
  text =
    "Account,Debit,Credit\nChecking,500.00,\n1099 Contractors,300.00,\nRent,150.00,\nSales,,950.00"
  tab = confirm_signs(paste(text))
  expect column(tab, "Accounts", 2)[1] == "1099 Contractors"
  expect column(tab, "Accounts", 4)
    == ["Cash and equivalents", "Waiting", "Rent and utilities", "Revenue"]
  expect column(tab, "Accounts", 5)[1] == "No rule claims it"

  tab.click("Paste")
  tab.type("Trial balance", text.replace("Checking", "1000 Checking"))
  expect column(confirm_signs(tab), "Accounts", 5)[..2]
    == ["Rule 13: “checking”", "Rule 36: numbers 1000–1099"]
}

test "a keyword that would leave a balance on the wrong side waits, with the check on or off" {
  set_time_limit(120s)
  tab = confirm_signs(paste("""
    Account,Debit,Credit
    Checking,,40.00
    Sales commissions,100.00,
    Rent income,,250.00
    Wages,1070.00,
    Retained earnings,70.00,
    Sales,,950.00
    """))
  if each(false, true) { tab.click(number_check) }
  expect column(tab, "Accounts", 4) == [
    "Bank overdraft Negative",
    "Waiting",
    "Waiting",
    "Payroll and benefits",
    "Retained earnings",
    "Revenue",
  ]
  expect tab.is_disabled("Export")
    and tab.texts(css(".questions div:first-child > small")) == [
      "It's a debit, but rule 23 is for Revenue, which is normally a credit",
      "It's a credit, but rule 26 is for Rent and utilities, which is normally a debit",
    ]

  tab.click("Edit Rent income")
  expect tab.texts(css(".claims .badge")) == ["Rank 3 · Against its balance"]
  tab.click("Cancel")
  tab.click("Send Rent income to Rent and utilities, as rule 26 would")

  tab.click("Add a rule")
  tab.type("Keywords", "commission")
  pick_category(tab, "Category 1", "revenue")
  tab.type("Rule's rank", "Rank 2")
  expect tab.texts(css(".summary .badge")) == ["Against its balance, so it will wait"]
  tab.type("Rule's rank", "Rank 1 (strongest)")
  tab.click("Save rule")
  expect see_balances(tab) == [
    "Bank overdraft /40.00",
    "Retained earnings 70.00/",
    "Revenue /850.00",
    "Payroll and benefits 1,070.00/",
    "Rent and utilities /250.00",
    "Total 1,140.00/1,140.00",
  ]
}

test "an allowance for doubtful receivables is offered Accounts receivable" {
  set_time_limit(120s)
  tab = confirm_signs(paste("""
    No,Account,Debit,Credit
    1200,Receivables,300.00,
    1210,Allowance for doubtful receivables,,30.00
    4000,Sales,,270.00
    """))
  expect column(tab, "Accounts", 4) == ["Accounts receivable", "Waiting", "Revenue"]
  tab.click("Send 1210 Allowance for doubtful receivables to Accounts receivable, as rule 40 would")
  expect see_balances(tab)
    == ["Accounts receivable 270.00/", "Revenue /270.00", "Total 270.00/270.00"]
}
