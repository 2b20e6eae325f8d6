import ./helpers { after_two_accounts, last_reading }
import ./sheet { Reading }

test "a debit that a comma has cut isn't read as a debit and a credit" {
  expect after_two_accounts(each("6000,Rent,1,200.00", "6000,Rent,$12,000"))
    == :doubtful(:cut_amount)
  expect after_two_accounts(
    each("6000,Rent,1.00,200.00", "6000,Rent,0,200.00", "6000,Rent,500,200")
  ) is :account(_)
}

// How a line is read under these headings, below three accounts that have the next column filled.
fn reading_before(heading: Str, values: [Str], line: Str) -> Reading? {
  accounts = values.map(value => "Till {value} a,7.50,{value}").join("\n")
  last_reading("Account,Balance,{heading}\n{accounts}\n{line}")
}

test "before a column of words, any amount that runs over is doubted" {
  notes: List<Str> = ["agreed", "counted", "per bank"]
  cut = each("1,200", "-$1,200.00", "1,200.5", "1,200.00 Cr", "12,50")
  expect reading_before("Notes", notes, "Cash,{cut}") == :doubtful(:cut_amount)
  whole =
    each("1.00,200", "1200,200", "1,2026", "1,Dr", "1,-", "1, 200", `"1","200"`, "1,200 items")
  expect reading_before("Notes", notes, "Cash,{whole}") is some(:account(_))
}

test "before another column of amounts, it takes cents" {
  amounts: List<Str> = ["3.00", "4.00", "5.00"]
  expect reading_before("Budget", amounts, "Cash,{each("1,200.00", "1,200.5")}")
    == :doubtful(:cut_amount)
  expect reading_before("Budget", amounts, "Cash,{each("1,200", "12,50", "1.00,200.00")}")
    is some(:account(_))
}

test "an amount that runs over several columns is doubted" {
  sheet = "Account,Debit,Credit,Last year,Notes\nTill,5.00,,4.00,agreed\nSales,,5.00,4.00,billed"
  expect last_reading("{sheet}\nCash,30,862,684,529.92") == :doubtful(:cut_amount)
}

test "with single spaces, half an amount isn't taken for a balance" {
  expect last_reading("Till 5,00\nCash 1 200,50") == :doubtful(:cut_amount)
}
