import test_tabs { BrowserTab, css }
import ./helpers { column, confirm_signs, offer_chart, paste, pick_category }

with test_tabs

const sheet = "Account,Debit,Credit\nAaa,1.00,\nBbb,2.00,\nCcc,,3.00"

const rents = """
  Code,Category,Section,Side
  1400,Prepaid rent,Assets,
  6100,Rent,Expenses,
  400,Suspense,Expenses,
  """

fn options(tab: BrowserTab) -> List<Text> { tab.texts(css("[role='option']")) }

fn use_rents(tab: BrowserTab) {
  offer_chart(tab, rents)
  tab.click("Replace the chart")
  tab.click("Back to the client")
}

test "Enter chooses a whole name or code, and otherwise the first that's listed" {
  set_time_limit(120s)
  tab = confirm_signs(paste(sheet))
  pick_category(tab, "Category for Aaa", "Depreciation")
  expect column(tab, "Accounts", 4) == ["Depreciation", "Waiting", "Waiting"]
  tab.click("Undo")

  use_rents(tab)
  pick_category(tab, "Category for Aaa", "rent")
  pick_category(tab, "Category for Bbb", "400")
  tab.type("Category for Ccc", "ren")
  expect options(tab) == ["1400 Prepaid rent", "6100 Rent"]
  tab.press("enter")
  expect column(tab, "Accounts", 4) == ["Rent", "Suspense", "Prepaid rent"]
}

test "the arrows still reach the other matches, and typing on returns to the whole name" {
  set_time_limit(120s)
  tab = confirm_signs(paste(sheet))
  use_rents(tab)
  tab.type("Category for Aaa", "rent")
  expect options(tab) == ["6100 Rent", "1400 Prepaid rent"]
  for key in ["down", "enter"] { tab.press(key) }

  tab.click("Category for Bbb")
  for key in ["r", "e", "n", "t", "enter"] { tab.press(key) }

  tab.click("Category for Ccc")
  for key in ["r", "e", "n", "down", "t", "enter"] { tab.press(key) }
  expect column(tab, "Accounts", 4) == ["Prepaid rent", "Rent", "Rent"]
}

test "a successor's picker has the new chart's codes" {
  set_time_limit(120s)
  tab = paste(sheet)
  offer_chart(tab, rents)
  tab.click("Successor of Inventory")
  tab.press("down")
  expect options(tab) == ["1400 Prepaid rent", "6100 Rent", "400 Suspense"]
  pick_category(tab, "Successor of Inventory", "RENT")
  expect tab.value("Successor of Inventory") == "Rent"
}
