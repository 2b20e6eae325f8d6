import test_tabs { css, open_tab }
import ./helpers { column, paste, try_sample }

with test_tabs

test "the signs wait until there are accounts and no line is in doubt" {
  tab = open_tab("/")
  expect tab.is_disabled("Check the signs") and tab.is_disabled("Signs")
  tab.type("Trial balance", "Hello")
  expect tab.is_visible("No accounts were found. Check the separator and the columns.")
  tab.type("Trial balance", "Cash,5\nTill,1\nRent,?")
  expect tab.is_disabled("Check the signs") and tab.is_disabled("Signs")
  tab.click("Leave out line 3")
  expect tab.is_enabled("Check the signs") and tab.is_enabled("Signs")
}

test "each reading shows its own totals, and choosing one changes the table" {
  tab = paste("Cash,70\nRent,25\nSales,(100)")
  tab.click("Check the signs")
  expect tab.is_checked("Credits are negative")
  expect tab.texts(css(".bars .amount")) == ["95.00", "100.00", "100.00", "95.00", "195.00", "0.00"]
  expect tab.texts(css(".evidence")) == [
    "Out by 5.00. 3 of 3 on their usual side.",
    "Out by 5.00. 0 of 3 on their usual side.",
    "Out by 195.00. 2 of 3 on their usual side.",
  ]
  bars = tab.bounding_boxes(css(".track span"))
  expect (bars[0].width / bars[1].width * 100.0).round() == 95.0
  expect column(tab, "Signs", 3) == ["70.00", "25.00", ""]
  expect tab.texts(css("footer dd")) == ["95.00", "100.00"]

  tab.click("Debits are negative")
  expect column(tab, "Signs", 4) == ["70.00", "25.00", ""]
  expect tab.texts(css(".verdict")) == ["Out of balance: debits exceed credits by 5.00"]
}

test "a clue points at a side that was guessed wrong, and swapping it balances the sheet" {
  tab = try_sample("Okafor Landscaping")
  tab.click("Check the signs")
  expect tab.texts(css(".imbalance li"))
    == ["7100 Scrap metal sold, on line 31, is half the difference, so it may be a credit."]

  tab.click("Swap line 31")
  expect tab.texts(css(".verdict")) == ["In balance: debits equal credits"]
  expect tab.count(css(".imbalance")) == 0

  tab.click("Swap line 31")
  expect tab.texts(css(".verdict")) == ["Out of balance: debits exceed credits by 1,280.00"]
}

test "a column of account types says which balances are credits" {
  tab = paste("Account,Type,Balance\nTin,Asset,100\nFred,Current Liability,60\nMe,Equity,40")
  tab.click("Check the signs")
  expect tab.is_checked("The kind of account decides")
  expect column(tab, "Signs", 4) == ["", "60.00", "40.00"]
}
