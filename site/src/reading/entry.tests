import ./helpers { after_two_accounts, last_reading, pasted, sheet_of }

test "a mark can have a column of its own" {
  sheet = sheet_of(pasted("Cash\t5\tD\nSales\t4\tC\nRent\t1\tX"))
  expect sheet.entries().map(entry => entry.stated.mark) == [:debit, :credit]
  expect sheet.lines[2].reading == :doubtful(:unreadable("X"))
}

test "a mark that contradicts its column, or the mark beside it, is doubted" {
  expect after_two_accounts("6000,Rent,,5.00 Dr") == :doubtful(:unreadable("5.00 Dr"))
  expect last_reading("Cash\t5\tD\nSales\t4\tC\nRent\t1 Dr\tC") == :doubtful(:unreadable("C"))
}
