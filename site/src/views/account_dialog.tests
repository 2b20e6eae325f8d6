import test_tabs { BrowserTab, css }
import ./helpers { column, confirm_signs, paste, pick_category }

with test_tabs

fn open_account(title: Str) -> BrowserTab {
  tab = confirm_signs(paste("5100,Rent,100.01\n8000,Clearing,-100.01"))
  tab.click("Edit {title}")
  tab
}

test "an account is split by hand, and the odd cent is shown before it's saved" {
  tab = open_account("5100 Rent")
  expect tab.texts(css(".claims .badge")) == ["Rank 3 · Decides", "Rank 4 · Outranked"]

  tab.click("Split off a share")
  pick_category(tab, "Category 2", "cost of")
  tab.type("Percentage 1", "30")
  expect tab.is_visible("The shares come to 80%, and have to come to 100%.")
  expect tab.is_disabled("Map by hand")

  tab.type("Percentage 2", "70")
  expect tab.texts(css(".outcome .category"))
    == ["Rent and utilities", "Cost of sales, with an odd cent"]
  expect tab.texts(css(".outcome .amount")) == ["30.00 Dr", "70.01 Dr"]

  tab.click("Map by hand")
  expect tab.texts(css(".portions > div"))
    == ["Rent and utilities 30% · 30.00 Dr", "Cost of sales 70% · 70.01 Dr"]

  tab.click("Edit 5100 Rent")
  expect tab.value("Category 2") == "Cost of sales" and tab.value("Percentage 2") == "70"
  tab.click("Leave it to the rules")
  expect column(tab, "Accounts", 4) == ["Rent and utilities", "Waiting"]
}

test "an account that's mapped by hand can move when it's negative" {
  tab = open_account("8000 Clearing")
  pick_category(tab, "Category 1", "other assets")
  tab.click("Use another category when the balance is negative")
  expect tab.is_disabled("Map by hand")
  pick_category(tab, "Category when negative", "other liab")
  expect tab.texts(css(".outcome .category")) == ["Other liabilities"]
  expect tab.is_visible("For Other assets, negative means a credit balance. All of it moves.")
  tab.click("Map by hand")
  expect column(tab, "Accounts", 4)[1] == "Other liabilities Negative"
}

test "a form that's left half filled changes nothing, and starts afresh" {
  tab = open_account("5100 Rent")
  tab.click("Split off a share")
  tab.press_in("Percentage 1", "enter")
  tab.press("escape")
  expect column(tab, "Accounts", 5)[0] == "Rule 26: “rent”"
  tab.click("Edit 5100 Rent")
  expect tab.texts(css(".outcome .amount")) == ["100.01 Dr"]
}
