import test_tabs
import test_tabs { BrowserTab, css }
import ./helpers { column, confirm_signs, export_all, open_saved, paste, see_balances }

with test_tabs

const movements = """
  Account,Initial Balance,Debit,Credit,End Balance
  Cash,100.00,50.00,20.00,130.00
  Capital,-100.00,0.00,0.00,-100.00
  Sales,0.00,0.00,50.00,-50.00
  Rent,0.00,20.00,0.00,20.00
  """

const years_above = """
  ,2026,,2025,
  Account,Debit,Credit,Debit,Credit
  Cash,130.00,,100.00,
  Capital,,100.00,,60.00
  Sales,,50.00,,70.00
  Rent,20.00,,30.00,
  """

const years_beside = """
  No,Account,Debit 2026,Credit 2026,Debit 2025,Credit 2025
  1000,Cash,130.00,,100.00,
  3000,Capital,,100.00,,60.00
  4000,Sales,,50.00,,70.00
  6000,Rent,20.00,,30.00,
  """

test "the signs stay closed while a sheet has more than one set of amounts" {
  tab = paste(each(movements, years_above, years_beside))
  expect tab.is_disabled("Check the signs") and tab.is_disabled("Signs")
}

// Ticks these columns, counted from 1, and gives them as the answer.
fn choose(tab: BrowserTab, positions: [Int]) -> ignorable BrowserTab {
  for position in positions {
    tab.click(css("input[aria-label^='Tick column {position},']"))
  }

  tab.click("Use these columns")
  tab
}

const this_year: List<Text> = [
  "Cash and equivalents 130.00/",
  "Contributed capital /100.00",
  "Revenue /50.00",
  "Rent and utilities 20.00/",
  "Total 150.00/150.00",
]

const question = "Which columns hold the balances?"

test "the end balance is exported once it's chosen, and not the movements" {
  set_time_limit(120s)
  tab = paste(movements)
  expect tab.is_visible(question) and tab.is_disabled("Use these columns")
  expect tab.texts(css(".offer strong")) == ["Initial Balance", "Debit", "Credit", "End Balance"]
  expect tab.texts(css(".offer small"))[3] == "130.00 · -100.00 · -50.00"
  expect see_balances(confirm_signs(choose(tab, [5]))) == this_year
  expect tab.texts(css("nav small"))[1] == "Credits are negative"
}

test "each pair is shown under its year, and the answer can be changed and undone" {
  set_time_limit(120s)
  tab = paste(years_above)
  expect tab.texts(css(".offer .title")) == ["Column 2", "Column 3", "Column 4", "Column 5"]
  expect tab.texts(css(".offer strong"))
    == ["2026 Debit", "2026 Credit", "2025 Debit", "2025 Credit"]
  expect see_balances(confirm_signs(choose(tab, [2, 3]))) == this_year

  tab.click("Paste")
  tab.click("Choose other columns")
  expect tab.is_disabled("Signs") and tab.is_disabled("Export")
  expect see_balances(confirm_signs(choose(tab, [5, 4]))) == [
    "Cash and equivalents 100.00/",
    "Contributed capital /60.00",
    "Revenue /70.00",
    "Rent and utilities 30.00/",
    "Total 130.00/130.00",
  ]

  for _ in 0..2 { tab.click("Undo") }
  expect tab.is_visible(question) and tab.is_disabled("Signs")
  tab.click("Undo")
  expect tab.texts(css(".answer strong")) == ["column 2, 2026 Debit, and column 3, 2026 Credit"]
}

test "dated headings are no account" {
  set_time_limit(120s)
  tab = paste(years_beside)
  expect column(tab, "Lines", 5)[0] == "Heading, or no balance"
  expect choose(tab, [3, 4]).is_visible("Found 4 accounts.") and tab.count(css(".attention")) == 0
  expect see_balances(confirm_signs(tab)) == this_year
}

test "the answer outlasts a reload and a correction, but not a change to the headings" {
  set_time_limit(120s)
  tab = confirm_signs(choose(paste(years_above), [2, 3]))
  tab.reload()
  tab.click("Paste")
  corrected = years_above.replace("130.00", "131.00")
  tab.type("Trial balance", corrected)
  expect not tab.is_visible(question) and tab.is_disabled("Map")
  confirm_signs(tab)
  expect tab.texts(css(".verdict")) == ["Out of balance: debits exceed credits by 1.00"]

  tab.click("Paste")
  tab.type("Trial balance", corrected.replace(",2026,,2025,", ",2025,,2026,"))
  expect tab.is_visible(question) and tab.is_disabled("Signs")
}

test "two columns of debits are no answer" {
  tab = paste(years_above)
  tab.click("Tick column 2, 2026 Debit")
  tab.click("Tick column 4, 2025 Debit")
  expect tab.is_visible("Those aren't a debit and a credit.")
    and tab.is_disabled("Use these columns")
}

test "columns that are set in the layout are ticked as they were set, and still have to be confirmed" {
  tab = paste("Cash,,5,,4\nSales,5,,4,")
  tab.type("Column 3", "Debit")
  tab.type("Column 2", "Credit")
  expect tab.is_visible("Column 3 has the debits, and column 2 the credits.")
  expect tab.is_disabled("Signs")
  expect choose(tab, []).is_enabled("Signs") and column(tab, "Lines", 3) == ["5", ""]
}

test "one balance column or one pair gets no question" {
  tab = paste(each("1000,Cash,5\n4000,Sales,-5", "Account,Dr 2026,Cr 2026\nCash,7,2\nSales,,5"))
  expect not tab.is_visible(question) and tab.is_enabled("Signs")
}

test "a client that was saved with its signs confirmed and no answer is asked" {
  tab = open_saved(
    `{"intake":{"book":{},"convention":"negative_credits","source":{"text":"Account,2026,2025\nCash,5,4"}}}`
  )
  expect tab.is_visible(question) and tab.is_disabled("Map")
}

test "every export names the columns that were chosen" {
  set_time_limit(120s)
  (text, positions, names) = each(
    (movements, List.filled(1, 5), "column 5, End Balance"),
    (years_above, List.filled_by(2, i => 4 + i), "column 4, 2025 Debit, and column 5, 2025 Credit"),
    ("Cash,1,2,3\nSales,-1,-2,-3", List.filled(1, 3), "column 3, with no heading"),
  )
  tab = confirm_signs(choose(paste(text), positions))
  tab.click("See the balances")
  remark = "The balances were read from {names}"
  expect export_all(tab).all_say(remark) and tab.is_visible(remark)
}

test "last year's column isn't used without asking when this year's is all #REF!" {
  set_time_limit(120s)
  tab = paste("Account,2026,2025\nCash,#REF!,400.00\nSales,#REF!,-400.00")
  expect tab.is_visible(question) and tab.is_disabled("Signs")
  expect tab.texts(css(".offer .title")) == ["Column 2", "Column 3"]

  why = "“#REF!” can't be read as a debit or a credit, to the cent."
  expect choose(tab, [2]).texts(css(".questions p")) == ["Line 2. {why}", "Line 3. {why}"]
  expect tab.is_disabled("Export") and not tab.is_visible("Count line 2")

  tab.click("Choose other columns")
  expect see_balances(confirm_signs(choose(tab, [3])))
    == ["Cash and equivalents 400.00/", "Revenue /400.00", "Total 400.00/400.00"]
  expect export_all(tab).all_say("The balances were read from column 3, 2025")
}
