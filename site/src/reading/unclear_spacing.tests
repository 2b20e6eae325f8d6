import ./helpers { account_lines, last_reading, pasted, sheet_of }

test "with single spaces, a balance isn't left in the name while another number is counted" {
  text = each(
    "Cash 1500 1200\nSales -1500 -1200",
    "Cash 500.00 Dr 450.00 Dr\nSales 500.00 Cr 450.00 Cr",
    "Cash 5000 0\nSales 0 5000",
  )
  expect sheet_of(pasted(text)).entries().is_empty()
}

test "with single spaces, a lone amount among pairs isn't taken for the debit" {
  expect last_reading("Cash 500.00 -\nRent 200.00 -\nSales {each("- ", "")}700.00")
    is some(:doubtful(_))
}

test "with single spaces, a name can still end in a number or a dash" {
  expect account_lines("Cash 5.00\nVisa 4417 -8.00\nRent 3.00").size == 3
  expect account_lines("Cash - 5.00\nSales - 8.00\nRent - 3.00").size == 3
}

test "with single spaces, a date or a total with two numbers casts no doubt on the accounts" {
  sheet = sheet_of(
    pasted("Cash 5.00\nRent 3.00\nSales 9.00\n{each("March 31, 2026", "Total 8.00 9.00")}")
  )
  expect sheet.lines[..3].all(line => line.reading is :account(_))
}
