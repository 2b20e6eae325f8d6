import ./helpers { after_two_accounts, doubted_lines, ordinary_sheet, pasted, sheet_of }

test "two lines that are the same are told apart" {
  twin = "4000,Sales,,50.00"
  expect after_two_accounts(twin) == :doubtful(:repeat(3))

  var intake = pasted("{ordinary_sheet}\n{twin}")
  intake.answer_doubts([LineId { text: twin, repeat: 1 }], :count)
  expect sheet_of(intake).lines[3].reading is :account(entry) and entry.id.repeat == 1
  intake.answer_doubts([LineId { text: twin, repeat: 1 }], :leave_out)
  expect sheet_of(intake).lines[3].reading == :left_out
}

test "a line isn't a subtotal of one balance and some empty accounts" {
  sheet = sheet_of(
    pasted("Account,Debit,Credit\nRent,500.00,\nPostage,0.00,\nInsurance,500.00,\nSales,,1000.00")
  )
  expect sheet.doubtful_lines().is_empty()
  expect sheet.entries().sum(entry => entry.stated.amount) == 1000
  expect sheet.entries().sum(entry => entry.stated.credit) == 1000
}

test "a subtotal is doubted in both copies of a sheet that's pasted twice" {
  text = "Account,Balance\nChecking,5\nSavings,3\nCash and bank,8\nSales,-8\n".repeat(2)
  var intake = pasted(text)
  if each(false, true) {
    intake.answer_doubts([LineId { text: "Cash and bank,8" }], :leave_out)
  }

  expect sheet_of(intake).entries().map(entry => entry.line) == [2, 3, 5]
}

test "a subtotal of an account that's left out is doubted while it adds up, however it's edited" {
  var intake = pasted("Checking,500\nSavings,300\nSuspense,50\nCash and bank,850")
  for text in ["Suspense,50", "Savings,300"] {
    intake.leave_out_account(LineId { text }, sheet_of(intake))
  }

  intake.set_text("Checking,510\nSavings,300\nSuspense,50\nCash and bank,860")
  expect doubted_lines(intake) == [4]
  intake.set_text("Checking,510\nSavings,300\nSuspense,50\nCash and bank,850")
  expect doubted_lines(intake) == []
}

test "a subtotal that only shows once a line is left out stays doubted until all are back" {
  var intake = pasted("Checking,500\nMemo,20\nSavings,300\nSuspense,50\nCash and bank,850")
  left_out = [LineId { text: "Memo,20" }, LineId { text: "Suspense,50" }]
  expect doubted_lines(intake) == []
  for line in left_out {
    intake.leave_out_account(line, sheet_of(intake))
    expect doubted_lines(intake) == [5]
  }

  for line in left_out { intake.reset_line(line) }
  expect doubted_lines(intake) == []
}
