import ./helpers { after_two_accounts, ordinary_sheet, pasted, readings, sheet_of }

test "titles, headings and totals aren't accounts" {
  text = "At March 31, 2026\nAccount,Balance\nAssets,\n1000 · Cash,5\nStock,2\nTotal assets,7\nAccount,Balance"
  sheet = sheet_of(pasted(text))
  expect sheet.entries() == [
    Entry { id: AccountId { number: "1000", name: "Cash" }, line: 4, stated: Stated { amount: 5 } },
    Entry { id: AccountId { number: "", name: "Stock" }, line: 5, stated: Stated { amount: 2 } },
  ]
  expect sheet.doubtful_lines().is_empty()
}

test "a line that may hide a balance is doubted" {
  expect after_two_accounts("6000,Rent,#REF!,") == :doubtful(:unreadable("#REF!"))
  expect after_two_accounts("6000,Rent,5.00 Cr,") == :doubtful(:unreadable("5.00 Cr"))
  expect after_two_accounts("6000,Rent,1,200.00,") == :doubtful(:cut_amount)
  expect after_two_accounts("Rent,20.00") == :doubtful(:stray_amount)
  expect readings("Cash,5\nAccount,Balance\nSales,-5")[0] == :doubtful(:above_header)
}

fn once_counted(text: Str) -> Reading {
  var intake = pasted("{ordinary_sheet}\n{text}")
  intake.set_verdict(LineId { text }, :count)
  sheet_of(intake).lines[3].reading
}

test "the accountant's verdict decides, but can't count what can't be read" {
  expect once_counted(",Total Wine,12,") is :account(_)
  expect once_counted("6000,Rent,?,") is :doubtful(_)
}

test "two lines that are the same are told apart" {
  twin = "4000,Sales,,50.00"
  expect after_two_accounts(twin) == :doubtful(:repeat(3))

  var intake = pasted("{ordinary_sheet}\n{twin}")
  intake.set_verdict(LineId { text: twin, repeat: 1 }, :count)
  expect sheet_of(intake).lines[3].reading is :account(entry) and entry.id.repeat == 1
  intake.set_verdict(LineId { text: twin, repeat: 1 }, :leave_out)
  expect sheet_of(intake).lines[3].reading == :left_out
}

table Piece | text: Str {
  word      | "Café"
  heading   | "Account"
  total     | "Total"
  number    | "1000"
  amount    | "(1,234.50)"
  mark      | "Cr"
  quote     | "\""
  comma     | ","
  tab       | "\t"
  space     | " "
  gap       | "   "
  line_end  | "\n"
}

test "any jumble can be read, and gives each account an id of its own" (pieces: List<Piece>) {
  ids = sheet_of(pasted(pieces.map(piece => piece.text).join(""))).entries().map(entry => entry.id)
  expect Set.of(ids).size == ids.size
}

test "a line isn't a subtotal of one balance and some empty accounts" {
  sheet = sheet_of(
    pasted("Account,Debit,Credit\nRent,500.00,\nPostage,0.00,\nInsurance,500.00,\nSales,,1000.00")
  )
  expect sheet.doubtful_lines().is_empty()
  expect sheet.entries().sum(entry => entry.stated.amount) == 1000
  expect sheet.entries().sum(entry => entry.stated.credit) == 1000
}

test "a subtotal is doubted in both copies of a sheet that's pasted twice" {
  text = "Account,Balance\nChecking,5\nSavings,3\nCash and bank,8\nSales,-8\n".repeat(2)
  var intake = pasted(text)
  if each(false, true) {
    intake.set_verdict(LineId { text: "Cash and bank,8" }, :leave_out)
  }

  expect sheet_of(intake).entries().map(entry => entry.line) == [2, 3, 5]
}
