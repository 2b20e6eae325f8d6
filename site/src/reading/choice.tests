import ../books/money { Money, side_of }
import ./entry { Stated }
import ./helpers { amounts_of, choice_of, pasted }

fn headed(index: Size, heading: Str) -> ColumnId {
  ColumnId { index, headings: ["2026", heading], is_for_amounts: true }
}

test "headings say which of two columns has the debits, and otherwise it's the left" {
  expect balances_in([headed(1, each("Debit", "In")), headed(2, each("Cr", "Out"))]) == :pair(1, 2)
  expect balances_in([headed(1, "Credit"), headed(2, each("Debit", "Out"))]) == :pair(2, 1)
  expect balances_in([headed(1, "In"), headed(2, "Debit")]) == :pair(2, 1)
}

test "it takes one column, or one for each side" {
  expect balances_in([headed(4, "End")]) == :column(4)
  expect balances_in([]) is none and balances_in([headed(1, "Debit"), headed(3, "Debit")]) is none
  expect balances_in([headed(1, "Debit"), headed(2, "Credit"), headed(3, "End")]) is none
}

const two_years =
  ",2026,,2025,\nAccount,Debit,Credit,Debit,Credit\nCash,130.00,,100.00,\nSales,,50.00,,70.00"

test "an answer outlasts any correction to an amount, even one that's half typed" {
  var intake = pasted(two_years)
  intake.choose(:pair(1, 2))
  for typed in ["", "5O", "2026", "1,050.00", "-", "51.00"] {
    intake.set_text(two_years.replace(each("130.00", "50.00", "70.00"), typed))
    expect choice_of(intake) is :made(_) and intake.source.layout().balances() == :pair(1, 2)
  }
}

test "an answer outlasts a new title, but not new columns or headings" {
  var intake = pasted(two_years)
  intake.choose(:pair(1, 2))
  intake.set_text("Acme\n{two_years}\nRent,1.00,,,")
  expect choice_of(intake) is :made(_)

  intake.set_text(
    each(
      two_years.replace(",2026,,2025,", ",2025,,2026,"),
      two_years.replace("Debit,Credit,Debit", "Credit,Debit,Debit"),
      two_years.replace("Account", "Name"),
      two_years.lines().map(line => "{line},9").join("\n"),
      "Cash,1,2,3",
    )
  )
  expect choice_of(intake) == :open
}

test "the columns that are named are those that were chosen, with the debits first" {
  var intake = pasted(two_years)
  intake.choose(:pair(4, 1))
  expect choice_of(intake) is :made(used)
    and name_columns(used) == "column 5, 2025 Credit, and column 2, 2026 Debit"
}

test "an answer doesn't count if one of its columns isn't there" {
  var intake = pasted("Account,2026,2025,\nCash,5,4,\nSales,-5,-4,")
  intake.choose(:pair(1, 3))
  expect choice_of(intake) == :open
}

test "a layout that's set by hand is no answer, and keeps the rest once there is one" {
  var intake = pasted(two_years)
  intake.set_layout(Layout { ..intake.source.layout(), decimal: :comma })
  expect choice_of(intake) == :open
  intake.choose(:pair(1, 2))
  expect choice_of(intake) is :made(_)
  expect intake.source.layout() == Layout {
    separator: :comma,
    decimal: :comma,
    roles: [:name, :debit, :credit, :ignored, :ignored],
  }

  var layout = intake.source.layout()
  layout.assign(3, :debit)
  intake.set_layout(layout)
  expect choice_of(intake) == :open
}

test "guessing again keeps the answer about columns" {
  var intake = pasted(two_years)
  intake.choose(:pair(1, 2))
  answered = copy intake
  intake.set_layout(Layout { ..intake.source.layout(), decimal: :comma })
  intake.guess_again()
  expect intake == answered
}

test "the decimal mark and the Dr/Cr marks are guessed for the column that's chosen" {
  var intake = pasted("Account;Debit;Credit;Total;Side\nCash;400;;1.250;Dr\nSales;;400;1.250;Cr")
  intake.choose(:column(3))
  expect amounts_of(intake).map(stated => (stated.amount, stated.mark))
    == [(1250, :debit), (1250, :credit)]
}

table Period | heading: Str {
  opening    | "Opening"
  closing    | "Closing"
  initial    | "Initial"
  this_year  | "2026"
  last_year  | "2025"
  budget     | "Budget"
}

// One set of amounts, in which Cash has a debit of `cents` and Sales a credit of as much.
data AmountSet { period: Period, is_pair: Bool, cents: u16 }

fn AmountSet.cells(self, line: Int) -> Text {
  amount = Money.units(Int(@cents) + 1)
  match (line, @is_pair) {
    (0, true) => "Debit {@period.heading}\tCredit {@period.heading}"
    (0, false) => "{@period.heading} balance"
    (1, true) => "{amount}\t"
    (1, false) => "{amount}"
    (_, true) => "\t{amount}"
    (_, false) => "-{amount}"
  }
}

test "there's a question just when there are several sets of amounts, and the answer is what's read" (
  first: AmountSet,
  others: List<AmountSet>,
  has_numbers: Bool,
) {
  sets = [first] + others[..min(others.size, 3)]
  names: List<Text> = if has_numbers {
    ["No\tAccount", "1000\tCash", "4000\tSales"]
  } else {
    ["Account", "Cash", "Sales"]
  }

  lines = List.filled_by(3, line => "{names[line]}\t{sets.map(set => set.cells(line)).join("\t")}")
  var intake = pasted(lines.join("\n"))
  expect choice_of(intake) == if sets.size > 1 { :open } else { :needless }

  var at = if has_numbers { 2 } else { 1 }
  for set in sets {
    intake.choose(if set.is_pair { :pair(at, at + 1) } else { :column(at) })
    amount = Money.units(Int(set.cents) + 1)
    expect choice_of(intake) is :made(used) and used[0].index == at
    expect amounts_of(intake).map(stated => stated.amount - stated.credit) == [amount, -amount]
    at += if set.is_pair { 2 } else { 1 }
  }
}

test "two years aren't taken for one pair, or one of them for the account numbers" {
  text = each(
    ",2026,2025\nCash,130.00,100.00\nCapital,-130.00,-100.00",
    "Cash,130.00,100.00\nCapital,-130.00,-100.00",
    "Account,2026,2025\nCash,5,\nSales,-5,\nOld cash,,3\nOld sales,,-3",
    "Cash,130.00 Dr,100.00 Dr\nCapital,130.00 Cr,100.00 Cr",
    "130.00,100.00,Cash\n-130.00,-100.00,Capital",
  )
  expect choice_of(pasted(text)) == :open
}

test "a closing balance doesn't take the opening balance's marks" {
  var intake = pasted("Account,Opening,Dr/Cr,Closing,Dr/Cr\nBank,5,Cr,7,Dr\nCapital,5,Dr,7,Cr")
  intake.choose(:column(3))
  expect amounts_of(intake).map(stated => stated.mark) == [:debit, :credit]
}

type Arrangement = names_first | names_last | marks_after | marks_before

test "columns of balances with no headings are asked about, and each is read with its own signs" (
  first: (u16, Bool),
  others: List<(u16, Bool)>,
  arrangement: Arrangement,
) {
  balances = ([first] + others[..min(others.size, 3)]).map(((cents, is_debit)) => {
    Money.units(if is_debit { Int(cents) + 1 } else { -Int(cents) - 1 })
  })

  lines = [("Cash", 1), ("Capital", -1)].map(((name, sign)) => {
    cells = balances.map(balance => written(balance * sign, arrangement)).join("\t")
    if arrangement == :names_last { "{cells}\t{name}" } else { "{name}\t{cells}" }
  })

  var intake = pasted(lines.join("\n"))
  expect choice_of(intake) == if balances.size > 1 { :open } else { :needless }

  for i, balance in balances {
    at = match arrangement {
      :names_first => i + 1
      :names_last => i
      :marks_after => 2 * i + 1
      :marks_before => 2 * i + 2
    }

    intake.choose(:column(at))
    expect amounts_of(intake).map(stated => (stated.mark else :debit).balance(stated.amount))
      == [balance, -balance]
  }
}

fn written(balance: Money, arrangement: Arrangement) -> Text {
  match arrangement {
    :names_first | :names_last => "{balance}"
    :marks_after => "{balance.abs()}\t{side_of(balance).mark}"
    :marks_before => "{side_of(balance).mark}\t{balance.abs()}"
  }
}

test "a sheet's only column of amounts gets no question, even if the page won't use it" {
  intake = pasted("Account,Opening balance\nCash,5\nSales,-5")
  expect choice_of(intake) == :needless and amounts_of(intake).is_empty()
}

test "two columns that take turns, or are headed by their sides, are one pair" {
  text = each(
    "Cash,5.00,0.00\nSales,0.00,5.00\nTotal,5.00,5.00",
    "Item,Debits to date,Credits to date\nCash,7.00,2.00\nSales,1.00,6.00",
  )
  expect choice_of(pasted(text)) == :needless
}

test "account numbers aren't taken for the balances when those have fractions of a cent" {
  expect choice_of(pasted("1000,Bank,5.0001\n4000,Sales,-5.0001")) == :open
}

test "a column that's headed as credits isn't read as the debits" {
  intake = pasted(
    each(
      "Item,Credit USD,Debit USD\nCash,,5.00\nSales,5.00,",
      "Account,Credit,Debit,Normal side\nPetty cash,,,Debit\nCash,,5.00,Debit\nSales,5.00,,Credit",
    )
  )
  expect amounts_of(intake) == [Stated { amount: 5 }, Stated { amount: 0, credit: 5 }]
  expect choice_of(intake) == :needless
}

test "there's a question if a column would be read against its heading" {
  expect choice_of(pasted("Item,Credit USD,Other\nCash,,5.00\nSales,5.00,")) == :open

  var intake = pasted("Account,Debit,Credit\nCash,5.00,\nSales,,5.00")
  intake.set_layout(Layout { ..intake.source.layout(), roles: [:name, :credit, :debit] })
  expect choice_of(intake) == :open
  intake.choose(:pair(2, 1))
  expect choice_of(intake) is :made(_)
}

test "the row of years that heads the columns isn't counted as an account" {
  var intake = pasted("Acme Sales Ltd,2026,2025\nCash,500,400\nSales,-500,-400")
  intake.choose(:column(1))
  expect choice_of(intake) is :made(used) and name_columns(used) == "column 2, 2026"
  expect amounts_of(intake).map(stated => stated.amount) == [500, -500]
}

test "a column of broken formulas is asked about, even where it's all that its lines have" {
  text = each(
    "Account,2026,2025\nCash,#REF!,\nSales,#N/A,\nOld cash,,4\nOld sales,,-4",
    "Cash,#REF!,4\nSales,#REF!,-4",
    "Cash #REF! 4.00\nSales #REF! -4.00",
    "Cash 4.00 #VALUE!\nSales -4.00 #VALUE!",
  )
  expect choice_of(pasted(text)) == :open
}

test "a sheet's only pair gets no question for having broken formulas" {
  intake = pasted("Account,Debit,Credit\nCash,#REF!,#REF!\nSales,,#DIV/0!")
  expect choice_of(intake) == :needless and amounts_of(intake).is_empty()
}

test "any sheet can be read by a layout that was set for another" (layout: Layout) {
  var intake = pasted("")
  intake.set_layout(layout)
  intake.set_text(each(two_years, "Cash\t5", "1000;Cash;5;Dr\n4000;Sales;5;Cr", "Cash   5   4"))
  _ = choice_of(intake)
  expect intake.source.layout() == layout
}
