import test_tabs { BrowserTab, css }
import ./helpers {
  column, confirm_signs, export_all, open_saved, paste, pick_category, see_balances,
}

with test_tabs

// The questions about lines, which keep the later steps closed.
fn doubts(tab: BrowserTab) -> List<Text> {
  expect tab.is_disabled("Signs") and tab.is_disabled("Export")
  tab.texts(css(".questions p"))
}

test "a numbered total that's a cent off its sum isn't counted as revenue" {
  set_time_limit(120s)
  tab = paste("""
    No,Account,Debit,Credit
    1000,Cash,500.00,
    4000,Sales,,300.00
    4100,Services,,200.00
    4999,Total income,,500.01
    """)
  expect doubts(tab) == ["Line 5. It's called a total, but isn't the sum of the lines above it."]
  expect tab.is_visible("Count line 5")

  tab.click("Leave out line 5")
  expect see_balances(confirm_signs(tab))
    == ["Cash and equivalents 500.00/", "Revenue /500.00", "Total 500.00/500.00"]
  expect tab.texts(css(".verdict")) == ["In balance: debits equal credits"]
}

test "a sheet that's pasted twice is only counted twice if the accountant says so" {
  set_time_limit(120s)
  tab = paste("Account,Debit,Credit\nCash,500.00,\nSales,,500.00\nCash,500.00,\nSales,,500.00")
  expect doubts(tab) == [
    "Line 4. It has the same number, name and amounts as line 2.",
    "Line 5. It has the same number, name and amounts as line 3.",
  ]

  (answer, total) = each(("Leave out", "500.00"), ("Count", "1,000.00"))
  tab.click("{answer} line 5")
  expect doubts(tab).size == 1
  tab.click("{answer} line 4")
  expect see_balances(confirm_signs(tab)).last() == "Total {total}/{total}"
}

test "subtotals that aren't called totals don't double the figures" {
  set_time_limit(120s)
  tab = paste("""
    Account,Debit,Credit
    Checking,500.00,
    Savings,300.00,
    Cash and bank,800.00,
    Sales,,600.00
    Other income,,200.00
    All revenue,,800.00
    """)
  why = "It's the sum of the accounts just above it, so it may be a subtotal."
  expect doubts(tab) == ["Line 4. {why}", "Line 7. {why}"] and tab.is_visible("Count line 4")

  tab.click("Leave out line 7")
  tab.click("Leave out line 4")
  expect see_balances(confirm_signs(tab)) == [
    "Cash and equivalents 800.00/",
    "Revenue /600.00",
    "Other income /200.00",
    "Total 800.00/800.00",
  ]

  exports = export_all(tab)
  for remark in [
    "In balance",
    "Line 4 was left out by hand: Cash and bank,800.00,",
    "Line 7 was left out by hand: All revenue,,800.00",
  ] {
    expect exports.all_say(remark)
  }
}

test "a megabyte of large accounts with no numbers is read, and its one subtotal is found" {
  set_time_limit(240s)
  accounts = List.filled_by(24_000, i => "Cash in till number {i},{900_000_000_000 + i}.01")
  text = "{accounts.join("\n")}\nRent,0.01\nFees,0.02\nOverheads,0.03\nInsurance,0.04"
  expect 990_000 < text.size <= 1_000_000
  expect doubts(paste(text)).map(doubt => Text(doubt.cut('.').0)) == ["Line 24003"]
}

const with_notes = """
  Account,Balance,Notes
  Checking,1,200.00
  Savings,300.00,per statement
  Rent,100.00,monthly
  Sales,-1,200.00
  Capital,-400.00,from owner
  """

const cut_in_two = "Its amount may have been cut in two, where the thousands are marked."

test "an amount that runs over into a column of notes is doubted" {
  set_time_limit(120s)
  tab = paste(with_notes.replace("1,200.00", each("1,200.00", "1,200")))
  expect doubts(tab) == ["Line 2. {cut_in_two}", "Line 5. {cut_in_two}"]
}

test "a credit that runs over into a column of notes is doubted" {
  set_time_limit(120s)
  tab = paste("""
    Account,Debit,Credit,Notes
    Checking,900.00,,per statement
    Rent,400.00,,monthly
    Sales,,1,300.00
    """)
  expect doubts(tab) == ["Line 4. {cut_in_two}"]
}

test "an amount in quotes is read whole beside a column of notes" {
  set_time_limit(120s)
  tab = paste(with_notes.replace(",1,200.00", `,"1,200.00"`).replace("-1,200.00", `"-1,200.00"`))
  expect see_balances(confirm_signs(tab)) == [
    "Cash and equivalents 1,500.00/",
    "Contributed capital /400.00",
    "Revenue /1,200.00",
    "Rent and utilities 100.00/",
    "Total 1,600.00/1,600.00",
  ]
}

fn with_sub_account(name: Str) -> Text {
  "Account,Sub-account,Debit,Credit\nChecking,,500.00,\n,{name},500.00,\nSales,,,500.00"
}

test "an account whose name is in the next column isn't dropped as a total" {
  set_time_limit(120s)
  tab = paste(with_sub_account("Payroll checking"))
  expect doubts(tab)
    == ["Line 3. It's the sum of the lines above it, but may have its name in another column."]

  tab.click("Count line 3")
  pick_category(confirm_signs(tab), "Category for", "Cash and equivalents")
  expect see_balances(tab)
    == ["Cash and equivalents 1,000.00/", "Revenue /500.00", "Total 1,000.00/500.00"]
  expect tab.texts(css(".verdict")) == ["Out of balance: debits exceed credits by 500.00"]
}

test "a line has its name once the next column is an Account name too" {
  set_time_limit(120s)
  tab = paste(with_sub_account("Payroll checking"))
  tab.type("Column 2", "Account name")
  expect column(tab, "Lines", 2)[2] == "Payroll checking" and tab.count(css(".attention")) == 0
  expect see_balances(confirm_signs(tab))
    == ["Cash and equivalents 1,000.00/", "Revenue /500.00", "Total 1,000.00/500.00"]
  expect tab.texts(css(".verdict")) == ["Out of balance: debits exceed credits by 500.00"]
}

test "a total that's called one in the next column is left out unasked" {
  set_time_limit(120s)
  tab = paste(with_sub_account("Total"))
  expect column(tab, "Lines", 5)[2] == "Total, which adds up" and tab.is_enabled("Signs")
}

test "a first account of 2000 isn't taken for more headings because of its memo" {
  set_time_limit(120s)
  tab = paste("""
    Account,Memo,Debit,Credit
    Petty cash,Opening balance,2000,
    Checking,Per bank,500,
    Sales,January,,500
    """)
  expect doubts(tab) == ["Line 2. It could be an account, or more headings."]

  tab.click("Count line 2")
  expect see_balances(confirm_signs(tab))
    == ["Cash and equivalents 2,500.00/", "Revenue /500.00", "Total 2,500.00/500.00"]
  expect tab.texts(css(".verdict")) == ["Out of balance: debits exceed credits by 2,000.00"]
}

test "a subtotal stays doubted when one of its accounts is left out" {
  set_time_limit(120s)
  tab = paste("""
    Account,Debit,Credit
    Checking,500.00,
    Savings,300.00,
    Suspense,50.00,
    Cash and bank,850.00,
    Sales,,800.00
    """)
  why = "Line 5. It's the sum of the accounts just above it, so it may be a subtotal."
  expect doubts(tab) == [why]
  tab.click("Leave out line 4")
  expect doubts(tab) == [why]
  tab.reload()
  expect doubts(tab) == [why]

  tab.click("Leave out line 5")
  expect see_balances(confirm_signs(tab))
    == ["Cash and equivalents 800.00/", "Revenue /800.00", "Total 800.00/800.00"]
  expect tab.texts(css(".footnotes small")) == [
    "In balance: debits equal credits",
    "Line 4 was left out by hand: Suspense,50.00,",
    "Line 5 was left out by hand: Cash and bank,850.00,",
  ]
}

const with_memo = "Checking,500\nMemo,20\nSavings,300\nSuspense,50\nCash and bank,850"

// Line 5 only adds up between these two presses.
fn uncover_subtotal() -> BrowserTab {
  tab = paste(with_memo)
  tab.click("Leave out line 2")
  tab.click("Leave out line 4")
  tab
}

test "a subtotal stays doubted even if it only added up once another line was left out" {
  set_time_limit(120s)
  tab = uncover_subtotal()
  tab.reload()
  expect doubts(tab).map(doubt => Text(doubt.cut('.').0)) == ["Line 5"]
}

test "an uncovered subtotal is an account again once every line that's left out is reset" {
  set_time_limit(120s)
  tab = uncover_subtotal()
  tab.click("Reset line 2")
  expect column(tab, "Lines", 4)[4] == "Needs a look"
  tab.click("Reset line 4")
  expect column(tab, "Lines", 4)[4] == "Account"
}

test "an uncovered subtotal is an account again once it's edited" {
  set_time_limit(120s)
  tab = uncover_subtotal()
  tab.type("Trial balance", with_memo.replace("850", "851"))
  expect column(tab, "Lines", 4)[4] == "Account"
}

test "an uncovered subtotal that was saved under its first name is still doubted" {
  tab = open_saved(`
    {"has_old_ids":false,"intake":{"book":{},"source":{
    "text":"Checking,500\nMemo,20\nSavings,300\nSuspense,50\nCash and bank,850",
    "verdicts":[[{"text":"Memo,20"},"leave_out"],[{"text":"Suspense,50"},"leave_out"]],
    "kept_subtotals":[{"text":"Cash and bank,850"}]}}}
    `)
  expect doubts(tab).map(doubt => Text(doubt.cut('.').0)) == ["Line 5"]
}
