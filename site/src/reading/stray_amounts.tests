import ./helpers { account_lines, after_two_accounts, last_reading }

test "a balance isn't lost for being in the wrong column, or cut by the wrong separator" {
  expect last_reading("Name,Debit,Credit,Note\nCash,5,,\nSales,,2,\nLoan,,,3")
    == :doubtful(:stray_amount)
  expect after_two_accounts(each("Loan -12.00", "Loan 2000", "2500\tLoan\t12"))
    == :doubtful(:stray_amount)
  expect account_lines("1000,Cash,5\n2000,Account,2000\n3000,Capital,-2005").size == 3
}

test "last year's balance and a printed date are no cause for doubt" {
  expect last_reading("Account,2026,2025\nCash,5,4\nSales,-5,-3\nOld loan,,-1") == :no_amount
  expect after_two_accounts("\"Friday, Jan 08, 2027 - Accrual Basis\",,,") == :no_amount
}
