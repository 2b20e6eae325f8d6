import test_tabs { BrowserTab, css, open_tab }
import ./helpers { column, confirm_signs, paste, pick_category, see_balances }

with test_tabs

fn remove(tab: BrowserTab, name: Str, successor: Str? = none) {
  tab.click("Chart")
  tab.click("Remove {name}")
  if successor is some(typed) { pick_category(tab, "Successor of {name}", typed) }
  tab.click("Remove the category")
}

test "a removal asks first, shows what names the category, and can be canceled" {
  set_time_limit(120s)
  tab = confirm_signs(paste("Checking,5\nMystery,-5"))
  pick_category(tab, "Category for Mystery", "cash")
  tab.click("Chart")
  tab.click("Remove Cash and equivalents")
  expect column(tab, "Successors", 3) == ["2 rules and 1 decision"]
  expect tab.value("Successor of Cash and equivalents") == ""
  pick_category(tab, "Successor of Cash and equivalents", "inventory")
  tab.click("Leave Cash and equivalents with no successor")
  expect tab.is_visible("0 of 1 answered")
  tab.click("Cancel")
  expect tab.texts(css("h2")) == ["For colleagues", "36 categories"] and tab.is_enabled("Export")
}

test "mappings that name a missing category are marked and wait, until it has a successor" {
  set_time_limit(120s)
  tab = confirm_signs(paste("Advertising,5\nMystery,2\nSales,-7"))
  pick_category(tab, "Category for Mystery", "marketing")
  remove(tab, "Marketing")
  expect column(tab, "Missing categories", 2) == ["Marketing"] and tab.is_disabled("Export")

  tab.click("Map")
  expect tab.texts(css(".questions div:first-child > small"))[..3] == [
    "Rule 27 names Marketing, which is missing from the chart",
    "Rule 27: “advertising”",
    "Its mapping by hand names Marketing, which is missing from the chart",
  ]
  expect tab.texts(css(".rival span")) == ["Marketing (missing)"]
    and tab.count(css("button.rival")) == 0
  tab.click("Edit Mystery")
  expect tab.attribute("Category 1", "placeholder") == "Marketing (missing)"
  expect tab.is_visible("This names Marketing, which is missing from the chart.")
  expect tab.is_disabled("Map by hand")
  expect tab.is_enabled("Leave it to the rules")
  tab.click("Cancel")
  tab.click("Rules")
  expect column(tab, "Rules", 4).filter(cell => cell.contains("missing")) == ["Marketing (missing)"]

  tab.click("Chart")
  pick_category(tab, "Successor of Marketing", "other exp")
  expect tab.texts(css("h2")) == ["For colleagues", "35 categories"]
  tab.click("Map")
  expect see_balances(tab) == ["Revenue /7.00", "Other expenses 7.00/", "Total 7.00/7.00"]
}

test "a question about successors closes when another tab changes the chart" {
  set_time_limit(120s)
  (first, second) = (open_tab("/"), open_tab("/"))
  first.click("Chart")
  first.click("Remove Marketing")
  pick_category(first, "Successor of Marketing", "insurance")
  expect first.is_visible("Where does Marketing go?")
  remove(second, "Insurance", successor: "other exp")
  expect not first.is_visible("Where does Marketing go?")
  expect first.texts(css("h2")) == ["For colleagues", "35 categories"]
    and first.is_enabled("Edit Marketing")
}
