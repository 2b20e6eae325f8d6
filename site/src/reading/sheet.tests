import ./helpers { after_two_accounts, ordinary_sheet, pasted, readings, sheet_of }

test "titles, headings and totals aren't accounts" {
  text = "At March 31, 2026\nAccount,Balance\nAssets,\n1000 · Cash,5\nStock,2\nTotal assets,7\nAccount,Balance"
  sheet = sheet_of(pasted(text))
  expect sheet.entries() == [
    Entry { id: AccountId { number: "1000", name: "Cash" }, line: 4, stated: Stated { amount: 5 } },
    Entry { id: AccountId { number: "", name: "Stock" }, line: 5, stated: Stated { amount: 2 } },
  ]
  expect sheet.doubtful_lines().is_empty()
}

test "a line that may hide a balance is doubted" {
  expect after_two_accounts("6000,Rent,#REF!,") == :doubtful(:unreadable("#REF!"))
  expect after_two_accounts("6000,Rent,5.00 Cr,") == :doubtful(:unreadable("5.00 Cr"))
  expect after_two_accounts("6000,Rent,1,200.00,") == :doubtful(:cut_amount)
  expect after_two_accounts("Rent,20.00") == :doubtful(:stray_amount)
  expect readings("Cash,5\nAccount,Balance\nSales,-5")[0] == :doubtful(:above_header)
}

fn once_counted(text: Str) -> Reading {
  var intake = pasted("{ordinary_sheet}\n{text}")
  intake.answer_doubts([LineId { text }], :count)
  sheet_of(intake).lines[3].reading
}

test "the accountant's verdict decides, but can't count what can't be read" {
  expect once_counted(",Total Wine,12,") is :account(_)
  expect once_counted("6000,Rent,?,") is :doubtful(_)
}

table Piece | text: Str {
  word      | "Café"
  heading   | "Account"
  total     | "Total"
  number    | "1000"
  amount    | "(1,234.50)"
  mark      | "Cr"
  quote     | "\""
  comma     | ","
  tab       | "\t"
  space     | " "
  gap       | "   "
  line_end  | "\n"
}

test "any jumble can be read, and gives each account an id of its own" (pieces: List<Piece>) {
  ids = sheet_of(pasted(pieces.map(piece => piece.text).join(""))).entries().map(entry => entry.id)
  expect Set.of(ids).size == ids.size
}
