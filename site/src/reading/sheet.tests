import ./helpers {
  account_lines, after_two_accounts, last_reading, ordinary_sheet, pasted, readings, sheet_of,
}

test "titles, headings and totals aren't accounts" {
  text = "At March 31, 2026\nAccount,Balance\nAssets,\n1000 · Cash,5\nStock,2\nTotal assets,7\nAccount,Balance"
  sheet = sheet_of(pasted(text))
  expect sheet.entries() == [
    Entry { id: AccountId { number: "1000", name: "Cash" }, line: 4, stated: Stated { amount: 5 } },
    Entry { id: AccountId { number: "", name: "Stock" }, line: 5, stated: Stated { amount: 2 } },
  ]
  expect sheet.doubtful_lines().is_empty()
}

test "a total is only left out by itself if it adds up" {
  expect after_two_accounts(
    each("Total,,70,50", ",Totals,70,50", ",,70,50", ",Net total,20,", ",Total sales,,50")
  ) == :total
  expect after_two_accounts(each(",Total,70,70", ",Total,80,60", ",Total Wine,12,"))
    == :doubtful(:wrong_total)
  expect after_two_accounts(",,3,") == :doubtful(:unnamed)
  expect after_two_accounts("4999,Total sales,,50") == :doubtful(:numbered_total)
  expect after_two_accounts(each("2100,Total fuel card,,20", "4999,Subtotal,0,0"))
    == :doubtful(:wrong_total)
}

test "a line that may hide a balance is doubted" {
  expect after_two_accounts("6000,Rent,#REF!,") == :doubtful(:unreadable("#REF!"))
  expect after_two_accounts("6000,Rent,5.00 Cr,") == :doubtful(:unreadable("5.00 Cr"))
  expect after_two_accounts("6000,Rent,1,200.00,") == :doubtful(:cut_amount)
  expect after_two_accounts("Rent,20.00") == :doubtful(:stray_amount)
  expect readings("Cash,5\nAccount,Balance\nSales,-5")[0] == :doubtful(:above_header)
}

fn once_counted(text: Str) -> Reading {
  var intake = pasted("{ordinary_sheet}\n{text}")
  intake.set_verdict(LineId { text }, :count)
  sheet_of(intake).lines[3].reading
}

test "the accountant's verdict decides, but can't count what can't be read" {
  expect once_counted(",Total Wine,12,") is :account(_)
  expect once_counted("6000,Rent,?,") is :doubtful(_)
}

test "two lines that are the same are told apart" {
  twin = "4000,Sales,,50.00"
  expect after_two_accounts(twin) == :doubtful(:repeat(3))

  var intake = pasted("{ordinary_sheet}\n{twin}")
  intake.set_verdict(LineId { text: twin, repeat: 1 }, :count)
  expect sheet_of(intake).lines[3].reading is :account(entry) and entry.id.repeat == 1
  intake.set_verdict(LineId { text: twin, repeat: 1 }, :leave_out)
  expect sheet_of(intake).lines[3].reading == :left_out
}

test "a mark can have a column of its own" {
  sheet = sheet_of(pasted("Cash\t5\tD\nSales\t4\tC\nRent\t1\tX"))
  expect sheet.entries().map(entry => entry.stated.mark) == [:debit, :credit]
  expect sheet.lines[2].reading == :doubtful(:unreadable("X"))
}

table Piece | text: Str {
  word      | "Café"
  heading   | "Account"
  total     | "Total"
  number    | "1000"
  amount    | "(1,234.50)"
  mark      | "Cr"
  quote     | "\""
  comma     | ","
  tab       | "\t"
  space     | " "
  gap       | "   "
  line_end  | "\n"
}

test "any jumble can be read, and gives each account an id of its own" (pieces: List<Piece>) {
  ids = sheet_of(pasted(pieces.map(piece => piece.text).join(""))).entries().map(entry => entry.id)
  expect Set.of(ids).size == ids.size
}

test "a balance isn't lost for being in the wrong column, or cut by the wrong separator" {
  expect last_reading("Name,Debit,Credit,Note\nCash,5,,\nSales,,2,\nLoan,,,3")
    == :doubtful(:stray_amount)
  expect after_two_accounts(each("Loan -12.00", "Loan 2000", "2500\tLoan\t12"))
    == :doubtful(:stray_amount)
  expect account_lines("1000,Cash,5\n2000,Account,2000\n3000,Capital,-2005").size == 3
}

test "last year's balance and a printed date are no cause for doubt" {
  expect last_reading("Account,2026,2025\nCash,5,4\nSales,-5,-3\nOld loan,,-1") == :no_amount
  expect after_two_accounts("\"Friday, Jan 08, 2027 - Accrual Basis\",,,") == :no_amount
}

test "with single spaces, a year or half an amount isn't taken for a balance" {
  expect last_reading("Till 5,00\nCash 1 200,50") == :doubtful(:cut_amount)
  expect last_reading(
    "Cash 5.00\n{each("As at 31 March 2026", "Page 1", "Account Debit 2026 Credit 2026")}"
  ) == :doubtful(:dated_title)
  expect last_reading("Cash 5.00\nRent 2026") is some(:account(_))
}

test "a mark that contradicts its column, or the mark beside it, is doubted" {
  expect after_two_accounts("6000,Rent,,5.00 Dr") == :doubtful(:unreadable("5.00 Dr"))
  expect last_reading("Cash\t5\tD\nSales\t4\tC\nRent\t1 Dr\tC") == :doubtful(:unreadable("C"))
}

test "two accounts that are side by side aren't netted into one" {
  sheet = sheet_of(
    pasted("Account,Debit,Account,Credit\nCash,500.00,Sales,700.00\nRent,300.00,Loan,100.00")
  )
  expect sheet.entries().is_empty() and sheet.doubtful_lines().size == 2
}

test "a name, a mark or a currency between the debit and the credit is no second account" {
  text = each(
    "Debit,Account,Credit\n5.00,Cash,\n,Sales,5.00",
    "Account,Debit,,Credit,\nCash,5.00,USD,,\nSales,0.00,USD,5.00,USD",
    "Account,Debit,,Credit,\nCash,5.00,Dr,,\nSales,0.00,Dr,5.00,Cr",
    "Account,Debit,Credit,Note\nCash,7.00,2.00,Counted\nSales,,5.00,Agreed",
  )
  expect account_lines(text).size == 2
}

test "with single spaces, a balance isn't left in the name while another number is counted" {
  text = each(
    "Cash 1500 1200\nSales -1500 -1200",
    "Cash 500.00 Dr 450.00 Dr\nSales 500.00 Cr 450.00 Cr",
    "Cash 5000 0\nSales 0 5000",
  )
  expect sheet_of(pasted(text)).entries().is_empty()
}

test "with single spaces, a lone amount among pairs isn't taken for the debit" {
  expect last_reading("Cash 500.00 -\nRent 200.00 -\nSales {each("- ", "")}700.00")
    is some(:doubtful(_))
}

test "with single spaces, a name can still end in a number or a dash" {
  expect account_lines("Cash 5.00\nVisa 4417 -8.00\nRent 3.00").size == 3
  expect account_lines("Cash - 5.00\nSales - 8.00\nRent - 3.00").size == 3
}

test "with single spaces, a date or a total with two numbers casts no doubt on the accounts" {
  sheet = sheet_of(
    pasted("Cash 5.00\nRent 3.00\nSales 9.00\n{each("March 31, 2026", "Total 8.00 9.00")}")
  )
  expect sheet.lines[..3].all(line => line.reading is :account(_))
}

test "an account isn't dropped as a heading or a date" {
  (text, line) = each(
    ("Account,Balance\nClosing balance,2000\nCash,500\nSales,-2500", 2),
    ("Ledger balance,2000\nCash,500\nSales,-2500", 1),
    ("Rent,2000\nAccount,Balance\nSales,-2000", 1),
    ("Cash\t1,200.00\nSales\t-100.00\nRent\t5.00\nVan loan 2024 -1,105.00", 4),
    ("1000\tCash\t5.00\n1200\tStock\t3.00\n2000\tTrade creditors -8.00", 3),
  )
  expect readings(text)[line - 1] is :account(_) | :doubtful(_)
}

test "a debit that a comma has cut isn't read as a debit and a credit" {
  expect after_two_accounts(each("6000,Rent,1,200.00", "6000,Rent,$12,000"))
    == :doubtful(:cut_amount)
  expect after_two_accounts(
    each("6000,Rent,1.00,200.00", "6000,Rent,0,200.00", "6000,Rent,500,200")
  ) is :account(_)
}

test "a line isn't a subtotal of one balance and some empty accounts" {
  sheet = sheet_of(
    pasted("Account,Debit,Credit\nRent,500.00,\nPostage,0.00,\nInsurance,500.00,\nSales,,1000.00")
  )
  expect sheet.doubtful_lines().is_empty()
  expect sheet.entries().sum(entry => entry.stated.amount) == 1000
  expect sheet.entries().sum(entry => entry.stated.credit) == 1000
}

test "a subtotal is doubted in both copies of a sheet that's pasted twice" {
  text = "Account,Balance\nChecking,5\nSavings,3\nCash and bank,8\nSales,-8\n".repeat(2)
  var intake = pasted(text)
  if each(false, true) {
    intake.set_verdict(LineId { text: "Cash and bank,8" }, :leave_out)
  }

  expect sheet_of(intake).entries().map(entry => entry.line) == [2, 3, 5]
}

// How a line is read under these headings, below three accounts that have the next column filled.
fn reading_before(heading: Str, values: [Str], line: Str) -> Reading? {
  accounts = values.map(value => "Till {value} a,7.50,{value}").join("\n")
  last_reading("Account,Balance,{heading}\n{accounts}\n{line}")
}

test "before a column of words, any amount that runs over is doubted" {
  notes: List<Str> = ["agreed", "counted", "per bank"]
  cut = each("1,200", "-$1,200.00", "1,200.5", "1,200.00 Cr", "12,50")
  expect reading_before("Notes", notes, "Cash,{cut}") == :doubtful(:cut_amount)
  whole =
    each("1.00,200", "1200,200", "1,2026", "1,Dr", "1,-", "1, 200", `"1","200"`, "1,200 items")
  expect reading_before("Notes", notes, "Cash,{whole}") is some(:account(_))
}

test "before another column of amounts, it takes cents" {
  amounts: List<Str> = ["3.00", "4.00", "5.00"]
  expect reading_before("Budget", amounts, "Cash,{each("1,200.00", "1,200.5")}")
    == :doubtful(:cut_amount)
  expect reading_before("Budget", amounts, "Cash,{each("1,200", "12,50", "1.00,200.00")}")
    is some(:account(_))
}

test "an amount that runs over several columns is doubted" {
  sheet = "Account,Debit,Credit,Last year,Notes\nTill,5.00,,4.00,agreed\nSales,,5.00,4.00,billed"
  expect last_reading("{sheet}\nCash,30,862,684,529.92") == :doubtful(:cut_amount)
}

test "a line that adds up is asked about if it has words in any column, unless they say total" {
  (before, after) = each(("WORDS", ""), ("", "WORDS"))
  sheet =
    "Account;Sub;Balance;Notes\nCash;Till;5;Counted\nSales;;-8;\nRent;;3;\n;{before};3;{after}"
  expect last_reading(sheet.replace("WORDS", each("Van", "401k", "Dec 2026", "Credit", "USD")))
    == :doubtful(:name_elsewhere)
  expect last_reading(sheet.replace("WORDS", each("", "Total", "Subtotal rent", "$", "---")))
    == :total
}

test "a nameless total can have the marks and the currency that the accounts have" {
  sheet = "Account;Balance;Dr/Cr;Currency\nCash;5;;USD\nSales;8;Cr;USD\nRent;2;;USD\n;1;Cr;USD"
  expect last_reading(sheet) == :total
}
