import test_tabs { css, open_tab }

with test_tabs

test "a sample fills in the client and its lines" {
  tab = open_tab("/")
  tab.click("Try Nordlys Design Studio")
  expect tab.value("Client's name") == "Nordlys Design Studio"
  expect tab.value("Trial balance").starts_with("Code;Account;")
}

test "a dropped file is read, and one that isn't text leaves the lines alone" {
  tab = open_tab("/")
  tab.add_file("books.csv", "text/csv", "Cash,5\r\nSales,-5".bytes)
  tab.add_file("books.xlsx", "application/zip", [0x50, 0x4b, 0xff, 0])
  tab.drop_files(css(".drop-zone"), ["books.csv"])
  tab.drop_files(css(".drop-zone"), ["books.xlsx"])
  expect tab.has_text(css(".toast"), "That file isn't UTF-8 text.")
  expect tab.value("Trial balance") == "Cash,5\nSales,-5"
}
