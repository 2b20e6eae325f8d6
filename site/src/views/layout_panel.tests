import test_tabs { BrowserTab, css }
import ./helpers { balances, confirm_signs, paste, see_balances }

with test_tabs

const in_mills = "Account,Debit,Credit\nChecking,100.000,\nRent,50.500,\nSales,,150.500"

const as_set: List<Text> = [
  "Cash and equivalents 100.00/",
  "Revenue /150.50",
  "Rent and utilities 50.50/",
  "Total 150.50/150.50",
]

fn set_by_hand() -> BrowserTab {
  tab = paste(in_mills)
  tab.type("Amounts look like", "1,234.56")
  tab
}

test "a layout that's set by hand outlasts retyping a digit" {
  set_time_limit(120s)
  tab = set_by_hand()
  tab.focus("Trial balance")
  for key in ["ctrl+end", "up", "end", "left", "backspace"] { tab.press(key) }
  expect tab.value("Trial balance") == in_mills.replace(",50.500", ",50.50")
  tab.press("0")
  expect tab.value("Trial balance") == in_mills
  expect see_balances(confirm_signs(tab)) == as_set
}

test "a layout that's set by hand outlasts an empty field and a reload" {
  set_time_limit(120s)
  tab = set_by_hand()
  tab.type("Trial balance", "")
  tab.reload()
  expect tab.is_visible("Set by hand") and tab.is_visible("Guess again")
  tab.paste("Trial balance", in_mills)
  expect see_balances(confirm_signs(tab)) == as_set
}

test "Guess again goes back to the guess, closes the later steps, and is undone in one step" {
  set_time_limit(120s)
  tab = confirm_signs(set_by_hand())
  tab.click("Paste")
  tab.click("Guess again")
  expect not tab.is_visible("Set by hand") and not tab.is_visible("Guess again")
  expect tab.value("Amounts look like") == "comma" and tab.is_disabled("Map")

  tab.click("Undo")
  expect tab.is_visible("Set by hand")
  tab.click("Export")
  expect balances(tab) == as_set

  tab.click("Redo")
  expect see_balances(confirm_signs(tab))[0] == "Cash and equivalents 100,000.00/"
}

test "another sheet keeps the layout, and a new client starts from the guess" {
  set_time_limit(120s)
  tab = set_by_hand()
  tab.type("Trial balance", "Cash;5,50\nSales;-5,50")
  expect tab.is_visible("Set by hand") and tab.value("Cells are separated by") == "comma"

  tab.click("New client")
  tab.click("Clear and start")
  tab.paste("Trial balance", in_mills)
  expect not tab.is_visible("Set by hand") and tab.value("Amounts look like") == "comma"
}

fn listed(tab: BrowserTab) -> List<Text> { tab.texts(css("li.pair strong")) }

fn offered(tab: BrowserTab) -> List<Text> { tab.texts(css(".offer strong")) }

// The lines that are doubted, as in "Line 3.".
fn doubted(tab: BrowserTab) -> List<Text> { tab.texts(css(".questions p strong")) }

const unheaded: List<Text> = ["Column 1", "Column 2", "Column 3"]
const two_years = "Checking,130.00,100.00\nSales,-130.00,-100.00"

test "headings in unknown words are in the question about columns, and not in the panel" {
  tab = paste("Item,Now,Before\n{two_years}")
  expect offered(tab) == ["Now", "Before"]
  expect listed(tab) == unheaded and doubted(tab) == ["Line 1."]
}

test "the question shows three rows of headings, and the panel just the header" {
  above = ",Acme UK,Acme US\n,Audited,Draft\n,December,November"
  tab = paste("{above}\nAccount,Closing,Closing\n{two_years}")
  expect offered(tab) == ["Audited December Closing", "Draft November Closing"]
  expect listed(tab) == ["Account", "Closing", "Closing"] and doubted(tab) == []
}

test "the header is only looked for in the first 20 lines" {
  sheet = "Account,Credit,Debit\nChecking,,130.00\nSales,130.00,"
  tab = paste("Memo\n".repeat(19) + sheet)
  expect listed(tab) == ["Account", "Credit", "Debit"] and doubted(tab) == []
  tab.type("Trial balance", "Memo\n".repeat(20) + sheet)
  expect listed(tab) == unheaded and doubted(tab) == ["Line 21."]
}
