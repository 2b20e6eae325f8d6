import test_tabs { css, open_tab }
import ./helpers { column, confirm_signs, paste, pick_category, see_balances }

with test_tabs

test "a sample fills in the client and its lines" {
  tab = open_tab("/")
  tab.click("Try Nordlys Design Studio")
  expect tab.value("Client's name") == "Nordlys Design Studio"
  expect tab.value("Trial balance").starts_with("Code;Account;")
}

test "a sample doesn't erase a client's decisions without asking" {
  set_time_limit(120s)
  tab = confirm_signs(paste("Cash,5\nMystery,-5"))
  pick_category(tab, "Category for Mystery", "revenue")
  tab.click("Paste")
  tab.type("Trial balance", "")
  tab.click("Try Nordlys Design Studio")
  expect tab.is_visible("Replace this client with the sample?")

  tab.click("Cancel")
  tab.type("Trial balance", "Cash,6\nMystery,-6")
  expect column(confirm_signs(tab), "Accounts", 4) == ["Cash and equivalents", "Revenue"]
}

test "whatever work is saved, it stays until the accountant agrees to a sample" {
  set_time_limit(240s)
  tab = confirm_signs(paste("Cash,5\nSales,-5"))
  match each("name", "rules", "check", "line") {
    "name" => tab.type("Client's name", "Acme")
    "rules" => {
      tab.click("More for the rules")
      tab.click("Delete all the rules")
    }
    "check" => tab.click("Check keywords against account numbers")
    else => {
      tab.click("Paste")
      tab.click("Leave out line 2")
    }
  }

  tab.click("Paste")
  tab.type("Trial balance", "")
  saved = tab.stored(:local, "workspace")
  tab.click("Try Nordlys Design Studio")
  expect saved is not none and tab.stored(:local, "workspace") == saved

  tab.click("Clear and try it")
  expect tab.value("Client's name") == "Nordlys Design Studio"
}

test "a dropped file is read, and one that isn't text leaves the lines alone" {
  tab = open_tab("/")
  tab.add_file("books.csv", "text/csv", "Cash,5\r\nSales,-5".bytes)
  tab.add_file("books.xlsx", "application/zip", [0x50, 0x4b, 0xff, 0])
  tab.drop_files(css(".drop-zone"), ["books.csv"])
  tab.drop_files(css(".drop-zone"), ["books.xlsx"])
  expect tab.has_text(css(".toast"), "That file isn't UTF-8 text.")
  expect tab.value("Trial balance") == "Cash,5\nSales,-5"
}

test "each line says what it was taken for" {
  tab = paste("Account,Balance\nCash,5\nStock,2\nTotal assets,7\nTotal Wine,3\nRent,5O")
  expect column(tab, "Lines", 3) == ["Balance", "5", "2", "7", "3", "5O"]
  expect tab.is_visible("2 lines need a look")
  expect tab.is_visible("Count line 5") and not tab.is_visible("Count line 6")

  tab.click("Count line 5")
  tab.click("Leave out line 6")
  expect column(tab, "Lines", 4) == [
    "Heading, or no balance",
    "Account",
    "Account",
    "Total, which adds up",
    "Account",
    "Left out by hand",
  ]

  tab.click("Reset line 6")
  expect tab.is_visible("1 line needs a look")
}

test "each guess at the layout can be corrected" {
  tab = paste("Account;2025;2026\nCash;4.00;5,50\nSales;-4.00;-5,50")
  tab.type("Column 3", "Balance")
  expect column(tab, "Lines", 3) == ["2026", "5,50", "-5,50"]
  expect tab.is_visible("2 lines need a look")

  tab.type("Amounts look like", "1.234,56")
  expect column(tab, "Lines", 4)[1..] == ["Account", "Account"]

  tab.type("Cells are separated by", "Commas")
  expect column(tab, "Lines", 3) == ["", "50", "50"]
}

test "many doubtful lines can be left out at once" {
  tab = paste("Account\tDebit\tCredit\nCash\t5\n" + "Rent\tn/a\n".repeat(6))
  tab.click("Leave out all 6")
  expect tab.is_visible("Found 1 account.")
}

test "a sheet that's too large is refused, whether it's pasted or dropped" {
  set_time_limit(120s)
  tab = paste("Cash,5")
  huge = "x".repeat(1_000_001)
  if each(true, false) {
    tab.paste("Trial balance", huge)
  } else {
    tab.add_file("huge.csv", "text/csv", huge.bytes)
    tab.drop_files(css(".drop-zone"), ["huge.csv"])
  }

  expect tab.has_text(css(".toast"), "That's over 1 MB")
  expect tab.value("Trial balance") == "Cash,5"
}

test "debits and credits show in their own columns" {
  tab = paste("1000\tCash\t5\n4000\tSales\t\t6")
  expect column(tab, "Lines", 2) == ["1000 Cash", "4000 Sales"]
  expect column(tab, "Lines", 3) == ["5", ""] and column(tab, "Lines", 4) == ["", "6"]
}

const with_periods = """
  Account,Debit,Credit,Period
  Checking,900.00,,Dec 2026
  Rent,100.00,,Dec 2026
  Sales,,600.00,Dec 2026
  Capital,,400.00,Dec 2026
  """

test "a sheet that's headed with commas is cut at commas, whatever its cells end in" {
  set_time_limit(120s)
  (text, figures) = each(
    (
      with_periods,
      "Cash and equivalents 900.00/; Contributed capital /400.00; Revenue /600.00; Rent and utilities 100.00/; Total 1,000.00/1,000.00",
    ),
    (
      "Account,Balance\nChecking,1 900.00\nSales,-1 900.00",
      "Cash and equivalents 1,900.00/; Revenue /1,900.00; Total 1,900.00/1,900.00",
    ),
    (
      "Account,Balance\nChecking,Dr 900.00\nSavings,Cr 100.00\nSales,Cr 800.00",
      "Cash and equivalents 900.00/; Bank overdraft /100.00; Revenue /800.00; Total 900.00/900.00",
    ),
  )
  tab = paste(text)
  expect tab.count(css(".attention")) == 0
  expect see_balances(confirm_signs(tab)).join("; ") == figures
  expect tab.texts(css(".verdict")) == ["In balance: debits equal credits"]
}
