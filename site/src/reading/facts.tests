import ./helpers { account_lines, pasted, readings, sheet_of }

test "an account isn't dropped as a heading or a date" {
  (text, line) = each(
    ("Account,Balance\nClosing balance,2000\nCash,500\nSales,-2500", 2),
    ("Ledger balance,2000\nCash,500\nSales,-2500", 1),
    ("Rent,2000\nAccount,Balance\nSales,-2000", 1),
    ("Cash\t1,200.00\nSales\t-100.00\nRent\t5.00\nVan loan 2024 -1,105.00", 4),
    ("1000\tCash\t5.00\n1200\tStock\t3.00\n2000\tTrade creditors -8.00", 3),
  )
  expect readings(text)[line - 1] is :account(_) | :doubtful(_)
}

test "two accounts that are side by side aren't netted into one" {
  sheet = sheet_of(
    pasted("Account,Debit,Account,Credit\nCash,500.00,Sales,700.00\nRent,300.00,Loan,100.00")
  )
  expect sheet.entries().is_empty() and sheet.doubtful_lines().size == 2
}

test "a name, a mark or a currency between the debit and the credit is no second account" {
  text = each(
    "Debit,Account,Credit\n5.00,Cash,\n,Sales,5.00",
    "Account,Debit,,Credit,\nCash,5.00,USD,,\nSales,0.00,USD,5.00,USD",
    "Account,Debit,,Credit,\nCash,5.00,Dr,,\nSales,0.00,Dr,5.00,Cr",
    "Account,Debit,Credit,Note\nCash,7.00,2.00,Counted\nSales,,5.00,Agreed",
  )
  expect account_lines(text).size == 2
}
