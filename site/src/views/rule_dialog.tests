import test_tabs { BrowserTab, css }
import ./helpers { column, confirm_signs, paste, pick_category }

with test_tabs

fn start_rule() -> BrowserTab {
  tab = confirm_signs(paste("6100,Shop rent,10\n6199,Window cleaning,20\n6200,Flowers,30"))
  tab.click("Add a rule")
  tab
}

test "a range shows what it would claim, and ties if it's given another rule's rank" {
  tab = start_rule()
  tab.click("By number range")
  tab.type("From number", "6100")
  tab.type("To number", "6199")
  pick_category(tab, "Category 1", "office")
  expect tab.texts(css(".summary .badge")) == ["Decides", "Decides"]
  tab.type("Rule's rank", "Rank 4")
  expect tab.texts(css(".summary .badge")) == ["Outranked", "Decides"]
  tab.type("Rule's rank", "Rank 3")
  expect tab.texts(css(".summary .badge")) == ["Tied, so it will wait", "Decides"]

  tab.click("Save rule")
  expect column(tab, "Accounts", 4) == ["Waiting", "Office and administration", "Waiting"]
}

test "a keyword rule is added, changed and deleted" {
  tab = start_rule()
  tab.type("Keywords", "Flower, RENT")
  pick_category(tab, "Category 1", "marketing")
  tab.click("Save rule")
  expect column(tab, "Accounts", 4) == ["Marketing", "Waiting", "Marketing"]

  tab.click("Rules")
  expect column(tab, "Rules", 3)[0] == "“flower”, “rent”"
  expect column(tab, "Rules", 6).filter(placed => placed != "0") == ["2"]

  tab.click("Edit rule 41")
  expect tab.texts(css(".summary .badge")) == ["Decides", "Decides"]
  tab.type("Rule's rank", "Rank 5 (weakest)")
  tab.click("Save rule")
  tab.click("Accounts")
  expect column(tab, "Accounts", 4) == ["Rent and utilities", "Waiting", "Marketing"]

  tab.click("Rules")
  tab.click("Edit rule 41")
  tab.click("Delete rule")
  expect tab.is_visible("2 accounts wait for your decision")
}

test "a rule that makes no sense says why, and can't be saved" {
  tab = start_rule()
  tab.type("Keywords", "?!")
  pick_category(tab, "Category 1", "office")
  expect tab.is_visible("Enter a keyword.") and tab.is_disabled("Save rule")

  tab.click("By number range")
  tab.type("From number", "6,200")
  expect tab.is_visible("Enter the range in digits, such as 4000 to 4999.")
  tab.type("From number", "6200")
  expect tab.is_visible("Claims 1 account") and tab.is_enabled("Save rule")
  tab.type("To number", "6100")
  expect tab.is_visible("The range ends before it starts.") and tab.is_disabled("Save rule")
}

test "the preview says when a number would hold the rule back" {
  is_checking = each(true, false)
  tab = confirm_signs(paste("6200,Flowers,30\n1200,Flower stock,30"))
  if not is_checking { tab.click("Check keywords against account numbers") }
  tab.click("Add a rule")
  tab.type("Keywords", "flower")
  pick_category(tab, "Category 1", "inventory")
  expect tab.texts(css(".summary .badge")) == ["Decides", "Decides"]
  tab.type("Rule's rank", "Rank 2")
  expect tab.texts(css(".summary .badge"))
    == [if is_checking { "Against its number, so it will wait" } else { "Decides" }, "Decides"]

  tab.click("Save rule")
  expect column(tab, "Accounts", 4)
    == [if is_checking { "Waiting" } else { "Inventory" }, "Inventory"]
}

test "the preview lists four accounts, and marks one that's mapped by hand" {
  set_time_limit(120s)
  tab = confirm_signs(
    paste("6100,Aaa,1\n6110,Bbb,2\n6120,Ccc,4\n6130,Ddd,8\n6140,Eee,16\n6150,Rent,32")
  )
  pick_category(tab, "Category for 6100 Aaa", "marketing")
  tab.click("Add a rule")
  tab.click("By number range")
  tab.type("From number", "6100")
  tab.type("To number", "6199")
  pick_category(tab, "Category 1", "Office and administration")
  expect tab.is_visible("Claims 6 accounts")
  expect tab.texts(css(".summary .badge"))
    == ["Stays as mapped by hand", "Decides", "Decides", "Decides"]
  expect tab.texts(css(".summary li")).last() == "and 2 more"
}
