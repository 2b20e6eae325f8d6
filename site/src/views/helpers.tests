import test_tabs { BrowserTab, css, open_tab }

pub fn paste(text: Str) -> BrowserTab {
  tab = open_tall_tab()
  tab.paste("Trial balance", text)
  tab
}

// The cells of one column, counted from 1, in the table that has this label.
pub fn column(tab: BrowserTab, table: Str, position: Int) -> List<Text> {
  tab.texts(css("table[aria-label='{table}'] tbody td:nth-child({position})"))
}

pub fn try_sample(client: Str) -> BrowserTab {
  tab = open_tall_tab()
  tab.click("Try {client}")
  tab
}

// A table only draws the rows that are in view, so the tests use a window that has room for them.
fn open_tall_tab() -> BrowserTab {
  tab = open_tab("/")
  tab.resize(1360, 2800)
  tab
}

// Accepts the page's guess at the signs, which leads to the mapping.
pub fn confirm_signs(tab: BrowserTab) -> ignorable BrowserTab {
  tab.click("Check the signs")
  tab.click("Confirm signs")
  tab
}

pub fn pick_category(tab: BrowserTab, field: Str, typed: Str) {
  tab.type(field, typed)
  tab.press("enter")
}

// Goes from the mapping to the export, and returns each figure and then the totals, as in
// "Revenue /50.00".
pub fn see_balances(tab: BrowserTab) -> List<Text> {
  tab.click("See the balances")
  names = tab.texts(css(".balances .category"))
  (debits, credits) = (column(tab, "Balances", 2), column(tab, "Balances", 3))
  List.filled_by(debits.size, i => "{names.get(i) else "Total"} {debits[i]}/{credits[i]}")
}
