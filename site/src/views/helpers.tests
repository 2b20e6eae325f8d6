import test_tabs { BrowserTab, css, open_blank_tab, open_tab }

pub fn paste(text: Str) -> BrowserTab {
  tab = make_tall(open_tab("/"))
  tab.paste("Trial balance", text)
  tab
}

// The cells of one column, counted from 1, in the table that has this label.
pub fn column(tab: BrowserTab, table: Str, position: Int) -> List<Text> {
  tab.texts(css("table[aria-label='{table}'] tbody td:nth-child({position})"))
}

pub fn try_sample(client: Str) -> BrowserTab {
  tab = make_tall(open_tab("/"))
  tab.click("Try {client}")
  tab
}

// Opens the page in a browser that has this saved as its work.
pub fn open_saved(workspace: Str) -> BrowserTab {
  tab = open_blank_tab()
  tab.store(:local, "workspace", workspace)
  make_tall(tab).visit("/")
  tab
}

// A table only draws the rows that are in view, so the tests use a window that has room for them.
fn make_tall(tab: BrowserTab) -> BrowserTab {
  tab.resize(1360, 2800)
  tab
}

// Accepts the page's guess at the signs, which leads to the mapping.
pub fn confirm_signs(tab: BrowserTab) -> ignorable BrowserTab {
  tab.click("Check the signs")
  tab.click("Confirm signs")
  tab
}

pub fn pick_category(tab: BrowserTab, field: Str, typed: Str) {
  tab.type(field, typed)
  tab.press("enter")
}

// Goes from the mapping to the export, and returns its balances.
pub fn see_balances(tab: BrowserTab) -> List<Text> {
  tab.click("See the balances")
  balances(tab)
}

// Each figure and then the totals, as in "Revenue /50.00".
pub fn balances(tab: BrowserTab) -> List<Text> {
  names = tab.texts(css(".balances .category"))
  (debits, credits) = (column(tab, "Balances", 2), column(tab, "Balances", 3))
  List.filled_by(debits.size, i => "{names.get(i) else "Total"} {debits[i]}/{credits[i]}")
}

// `file_names` has the names of the first three.
pub data Exports {
  balances: Text,
  trail: Text,
  workpaper: Text,
  copied: Text,
  file_names: List<Text>,
}

// Presses each of the Export step's buttons, and returns what they gave.
pub fn export_all(tab: BrowserTab) -> Exports {
  earlier = tab.downloads().size
  for button in ["Balances CSV", "Trail CSV", "Workpaper", "Copy the balances"] {
    tab.click(button)
  }

  files = tab.downloads()[earlier..]
  expect files.size == 3
  texts = files.map(file => Text(file.text().trim_prefix("\u{feff}")))
  Exports {
    balances: texts[0],
    trail: texts[1],
    workpaper: texts[2],
    copied: tab.copied() else "",
    file_names: files.map(file => copy file.name),
  }
}

pub fn Exports.all_say(self, remark: Str) -> Bool {
  [@balances, @trail, @workpaper, @copied].all(text => text.contains(remark))
}

pub const our_sheet = """
  Account,Debit,Credit
  Checking,900.00,
  Savings,,40.00
  Rent,200.00,
  Wages,310.00,
  Insurance,50.00,
  Sales,,1420.00
  """

pub const our_chart = """
  Code,Category,Section,Side
  0400,Turnover,Income,
  0100,Bank,Assets,
  0200,Overdraft,Liabilities,
  X50,Insurance,expenses,debit
  X20,Overheads,Expenses,
  """

// Our sheet, on our chart.
pub const our_balances: List<Text> = [
  "Bank 900.00/",
  "Overdraft /40.00",
  "Turnover /1,420.00",
  "Insurance 50.00/",
  "Overheads 510.00/",
  "Total 1,460.00/1,460.00",
]

const our_answers: List<(Text, Text)> = [
  ("Cash and equivalents", "Bank"),
  ("Bank overdraft", "Overdraft"),
  ("Revenue", "Turnover"),
  ("Cost of sales", "Overheads"),
  ("Payroll and benefits", "Overheads"),
  ("Rent and utilities", "Overheads"),
]

pub fn offer_chart(tab: BrowserTab, table: Str) {
  tab.click("Chart")
  tab.click("Replace the chart…")
  tab.paste("Chart table", table)
  tab.click("Choose successors")
}

// Insurance is left as it's suggested.
pub fn give_our_answers(tab: BrowserTab, except: Str = "") {
  for (name, successor) in our_answers {
    if name != except { pick_category(tab, "Successor of {name}", successor) }
  }

  tab.click("Replace the chart")
}

pub fn use_our_chart(tab: BrowserTab, except: Str = "") -> ignorable BrowserTab {
  offer_chart(tab, our_chart)
  give_our_answers(tab, except: except)
  tab
}
