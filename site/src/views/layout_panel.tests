import test_tabs { BrowserTab }
import ./helpers { balances, confirm_signs, paste, see_balances }

with test_tabs

const in_mills = "Account,Debit,Credit\nChecking,100.000,\nRent,50.500,\nSales,,150.500"

const as_set: List<Text> = [
  "Cash and equivalents 100.00/",
  "Revenue /150.50",
  "Rent and utilities 50.50/",
  "Total 150.50/150.50",
]

fn set_by_hand() -> BrowserTab {
  tab = paste(in_mills)
  tab.type("Amounts look like", "1,234.56")
  tab
}

test "a layout that's set by hand outlasts retyping a digit" {
  set_time_limit(120s)
  tab = set_by_hand()
  tab.focus("Trial balance")
  for key in ["ctrl+end", "up", "end", "left", "backspace"] { tab.press(key) }
  expect tab.value("Trial balance") == in_mills.replace(",50.500", ",50.50")
  tab.press("0")
  expect tab.value("Trial balance") == in_mills
  expect see_balances(confirm_signs(tab)) == as_set
}

test "a layout that's set by hand outlasts an empty field and a reload" {
  set_time_limit(120s)
  tab = set_by_hand()
  tab.type("Trial balance", "")
  tab.reload()
  expect tab.is_visible("Set by hand") and tab.is_visible("Guess again")
  tab.paste("Trial balance", in_mills)
  expect see_balances(confirm_signs(tab)) == as_set
}

test "Guess again goes back to the guess, closes the later steps, and is undone in one step" {
  set_time_limit(120s)
  tab = confirm_signs(set_by_hand())
  tab.click("Paste")
  tab.click("Guess again")
  expect not tab.is_visible("Set by hand") and not tab.is_visible("Guess again")
  expect tab.value("Amounts look like") == "comma" and tab.is_disabled("Map")

  tab.click("Undo")
  expect tab.is_visible("Set by hand")
  tab.click("Export")
  expect balances(tab) == as_set

  tab.click("Redo")
  expect see_balances(confirm_signs(tab))[0] == "Cash and equivalents 100,000.00/"
}

test "another sheet keeps the layout, and a new client starts from the guess" {
  set_time_limit(120s)
  tab = set_by_hand()
  tab.type("Trial balance", "Cash;5,50\nSales;-5,50")
  expect tab.is_visible("Set by hand") and tab.value("Cells are separated by") == "comma"

  tab.click("New client")
  tab.click("Clear and start")
  tab.paste("Trial balance", in_mills)
  expect not tab.is_visible("Set by hand") and tab.value("Amounts look like") == "comma"
}
