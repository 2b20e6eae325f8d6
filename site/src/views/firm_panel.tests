import test_tabs { BrowserTab, css, open_tab }
import ./helpers {
  column, confirm_signs, our_balances, our_sheet, paste, pick_category, see_balances, use_our_chart,
}

with test_tabs

fn offer_file(tab: BrowserTab, text: Str) {
  tab.click("Chart")
  tab.add_file("firm.json", "application/json", text.bytes)
  tab.drop_files(css("h2", text: "For colleagues"), ["firm.json"])
}

fn download_file(tab: BrowserTab) -> Text {
  tab.click("Chart")
  tab.click("Download the firm file")
  tab.downloads()[0].text()
}

test "a colleague gets the chart, the starting rules and the successors, and nothing of the client" {
  set_time_limit(240s)
  ours = use_our_chart(confirm_signs(paste(our_sheet)))
  ours.type("Client's name", "Acme")
  ours.click("Map")
  ours.click("Select Wages")
  pick_category(ours, "Category for the selected accounts", "Insurance")
  ours.click("Add a rule")
  ours.type("Keywords", "suspense")
  pick_category(ours, "Category 1", "Overheads")
  for button in ["Save rule", "More for the rules", "Start new clients with these rules"] {
    ours.click(button)
  }

  file = download_file(ours)
  expect ["Acme", "Wages", "1420"].all(private => not file.contains(private))

  tab = open_tab("/", browser: "colleague")
  tab.resize(1360, 2800)
  offer_file(tab, file.first_bytes(file.size / 2))
  expect tab.is_visible("That isn't a firm file, or it's damaged. Nothing has changed.")
  expect tab.is_visible("36 categories") and tab.is_disabled("Undo")

  offer_file(tab, file)
  tab.click("Replace and start a new client")
  tab.click("Back to the client")
  tab.paste("Trial balance", our_sheet)
  confirm_signs(tab).click("Rules")
  expect [2, 3, 4].map(position => copy column(tab, "Rules", position)[0])
    == ["1", "“suspense”", "Overheads"]
  expect see_balances(tab) == our_balances

  for button in ["New client", "Clear and start", "Try Juniper Street Bakery"] { tab.click(button) }
  confirm_signs(tab)
  expect column(tab, "Accounts", 5)[4] == "Rule 15 names Inventory, which is missing from the chart"
  expect [2, 3, 4].map(position => copy column(tab, "Accounts", position)[22])
    == ["6100 Rent", "43,200.05 Dr", "Overheads"]
}

test "opening a firm file asks first, starts a new client, and is one step of Undo" {
  set_time_limit(120s)
  tab = confirm_signs(paste(our_sheet))
  file = download_file(tab).replace("Cash and equivalents", "Money")
  offer_file(tab, file)
  tab.click("Cancel")
  expect tab.is_enabled("Export") and column(tab, "Categories", 2)[0] == "Cash and equivalents"

  offer_file(tab, file)
  tab.click("Replace and start a new client")
  expect tab.is_disabled("Signs") and column(tab, "Categories", 2)[0] == "Money"
  tab.click("Undo")
  expect tab.is_enabled("Export") and column(tab, "Categories", 2)[0] == "Cash and equivalents"
}
