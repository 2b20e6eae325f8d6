import test_tabs { BrowserTab, css, open_tab }

pub fn paste(text: Str) -> BrowserTab {
  tab = open_tab("/")
  tab.resize(1360, 2400)
  tab.paste("Trial balance", text)
  tab
}

// The cells of one column, counted from 1, in the table that has this label.
pub fn column(tab: BrowserTab, table: Str, position: Int) -> List<Text> {
  tab.texts(css("table[aria-label='{table}'] tbody td:nth-child({position})"))
}
