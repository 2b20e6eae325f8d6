import ./books/money { Money, side_of }
import ./reading/choice { Choice, name_columns }
import ./reading/entry { Stated }
import ./reading/signs { try_conventions }

fn confirmed() -> Intake {
  var intake = Intake { book: RuleBook {} }
  intake.set_text("Account,2025,2026\nCash,4,5\nSales,-4,-5")
  intake.set_layout(Layout {
    separator: :comma,
    decimal: :point,
    roles: [:name, :ignored, :balance],
  })

  intake.confirm(:negative_credits)
  intake
}

test "a correction keeps the chosen columns, but the signs have to be confirmed again" {
  var intake = confirmed()
  intake.set_text("Account,2025,2026\nCash,4,6\nSales,-4,-6")
  expect intake.source.layout().roles == [:name, :ignored, :balance]
  expect intake.convention is none
}

test "a sheet of another shape keeps the chosen layout, until the page is told to guess again" {
  var intake = confirmed()
  intake.set_text("1000\tCash\t5")
  expect intake.source.layout() == confirmed().source.layout()
  intake.guess_again()
  expect intake.source.layout().roles == [:number, :name, :balance]
}

test "the same text with other line endings changes nothing" {
  var intake = confirmed()
  intake.set_text("\u{feff}Account,2025,2026\r\nCash,4,5\rSales,-4,-5")
  expect intake == confirmed()
}

test "whatever could change a balance takes back the confirmation" {
  var intake = confirmed()
  match each("layout", "guess", "answer", "no answer", "verdict", "convention", "side") {
    "answer" => intake.choose(:column(1))
    "no answer" => intake.withdraw_answer()
    "guess" => intake.guess_again()
    "layout" =>
      intake.set_layout(Layout { separator: :comma, decimal: :point, roles: [:name, :balance] })
    "verdict" => intake.set_verdict(LineId { text: "Cash,4,5" }, :leave_out)
    "convention" => intake.pick(:negative_debits)
    else => intake.set_side(AccountId { number: "", name: "Cash" }, :credit)
  }

  expect intake.convention is none
}

test "a saved confirmation of one column doesn't count for a sheet that's now read as two" {
  saved = Intake { ..pasted("Name,Debit,Credit\nCash,5,\nSales,,5"), convention: :negative_credits }
  entries = saved.source.sheet(saved.source.layout()).entries()
  trials = try_conventions(entries, true, Map())
  expect saved.confirmed_among(trials) is none
  expect saved.convention_among(trials).accounts(entries, Map()).map(it => it.balance) == [5, -5]
}

fn pasted(text: Str) -> Intake { Intake { book: RuleBook {}, source: Source { text } } }

fn choice_of(intake: Intake) -> Choice {
  layout = intake.source.layout()
  Choice.of(intake.source.sheet(layout), layout, intake.source.answer)
}

fn amounts_of(intake: Intake) -> List<Stated> {
  intake.source.sheet(intake.source.layout()).entries().map(entry => entry.stated)
}

const two_years =
  ",2026,,2025,\nAccount,Debit,Credit,Debit,Credit\nCash,130.00,,100.00,\nSales,,50.00,,70.00"

test "an answer outlasts any correction to an amount, even one that's half typed" {
  var intake = pasted(two_years)
  intake.choose(:pair(1, 2))
  for typed in ["", "5O", "2026", "1,050.00", "-", "51.00"] {
    intake.set_text(two_years.replace(each("130.00", "50.00", "70.00"), typed))
    expect choice_of(intake) is :made(_) and intake.source.layout().balances() == :pair(1, 2)
  }
}

test "an answer outlasts a new title, but not new columns or headings" {
  var intake = pasted(two_years)
  intake.choose(:pair(1, 2))
  intake.set_text("Acme\n{two_years}\nRent,1.00,,,")
  expect choice_of(intake) is :made(_)

  intake.set_text(
    each(
      two_years.replace(",2026,,2025,", ",2025,,2026,"),
      two_years.replace("Debit,Credit,Debit", "Credit,Debit,Debit"),
      two_years.replace("Account", "Name"),
      two_years.lines().map(line => "{line},9").join("\n"),
      "Cash,1,2,3",
    )
  )
  expect choice_of(intake) == :open
}

test "the columns that are named are those that were chosen, with the debits first" {
  var intake = pasted(two_years)
  intake.choose(:pair(4, 1))
  expect choice_of(intake) is :made(used)
    and name_columns(used) == "column 5, 2025 Credit, and column 2, 2026 Debit"
}

test "an answer doesn't count if one of its columns isn't there" {
  var intake = pasted("Account,2026,2025,\nCash,5,4,\nSales,-5,-4,")
  intake.choose(:pair(1, 3))
  expect choice_of(intake) == :open
}

test "a layout that's set by hand is no answer, and keeps the rest once there is one" {
  var intake = pasted(two_years)
  intake.set_layout(Layout { ..intake.source.layout(), decimal: :comma })
  expect choice_of(intake) == :open
  intake.choose(:pair(1, 2))
  expect choice_of(intake) is :made(_)
  expect intake.source.layout() == Layout {
    separator: :comma,
    decimal: :comma,
    roles: [:name, :debit, :credit, :ignored, :ignored],
  }

  var layout = intake.source.layout()
  layout.assign(3, :debit)
  intake.set_layout(layout)
  expect choice_of(intake) == :open
}

test "guessing again keeps the answer about columns" {
  var intake = pasted(two_years)
  intake.choose(:pair(1, 2))
  answered = copy intake
  intake.set_layout(Layout { ..intake.source.layout(), decimal: :comma })
  intake.guess_again()
  expect intake == answered
}

test "any sheet can be read by a layout that was set for another" (layout: Layout) {
  var intake = pasted("")
  intake.set_layout(layout)
  intake.set_text(each(two_years, "Cash\t5", "1000;Cash;5;Dr\n4000;Sales;5;Cr", "Cash   5   4"))
  _ = choice_of(intake)
  expect intake.source.layout() == layout
}

test "the decimal mark and the Dr/Cr marks are guessed for the column that's chosen" {
  var intake = pasted("Account;Debit;Credit;Total;Side\nCash;400;;1.250;Dr\nSales;;400;1.250;Cr")
  intake.choose(:column(3))
  expect amounts_of(intake).map(stated => (stated.amount, stated.mark))
    == [(1250, :debit), (1250, :credit)]
}

table Period | heading: Str {
  opening    | "Opening"
  closing    | "Closing"
  initial    | "Initial"
  this_year  | "2026"
  last_year  | "2025"
  budget     | "Budget"
}

// One set of amounts, in which Cash has a debit of `cents` and Sales a credit of as much.
data AmountSet { period: Period, is_pair: Bool, cents: u16 }

fn AmountSet.cells(self, line: Int) -> Text {
  amount = Money.units(Int(@cents) + 1)
  match (line, @is_pair) {
    (0, true) => "Debit {@period.heading}\tCredit {@period.heading}"
    (0, false) => "{@period.heading} balance"
    (1, true) => "{amount}\t"
    (1, false) => "{amount}"
    (_, true) => "\t{amount}"
    (_, false) => "-{amount}"
  }
}

test "there's a question just when there are several sets of amounts, and the answer is what's read" (
  first: AmountSet,
  others: List<AmountSet>,
  has_numbers: Bool,
) {
  sets = [first] + others[..min(others.size, 3)]
  names: List<Text> = if has_numbers {
    ["No\tAccount", "1000\tCash", "4000\tSales"]
  } else {
    ["Account", "Cash", "Sales"]
  }

  lines = List.filled_by(3, line => "{names[line]}\t{sets.map(set => set.cells(line)).join("\t")}")
  var intake = pasted(lines.join("\n"))
  expect choice_of(intake) == if sets.size > 1 { :open } else { :needless }

  var at = if has_numbers { 2 } else { 1 }
  for set in sets {
    intake.choose(if set.is_pair { :pair(at, at + 1) } else { :column(at) })
    amount = Money.units(Int(set.cents) + 1)
    expect choice_of(intake) is :made(used) and used[0].index == at
    expect amounts_of(intake).map(stated => stated.amount - stated.credit) == [amount, -amount]
    at += if set.is_pair { 2 } else { 1 }
  }
}

test "two years aren't taken for one pair, or one of them for the account numbers" {
  text = each(
    ",2026,2025\nCash,130.00,100.00\nCapital,-130.00,-100.00",
    "Cash,130.00,100.00\nCapital,-130.00,-100.00",
    "Account,2026,2025\nCash,5,\nSales,-5,\nOld cash,,3\nOld sales,,-3",
    "Cash,130.00 Dr,100.00 Dr\nCapital,130.00 Cr,100.00 Cr",
    "130.00,100.00,Cash\n-130.00,-100.00,Capital",
  )
  expect choice_of(pasted(text)) == :open
}

test "a closing balance doesn't take the opening balance's marks" {
  var intake = pasted("Account,Opening,Dr/Cr,Closing,Dr/Cr\nBank,5,Cr,7,Dr\nCapital,5,Dr,7,Cr")
  intake.choose(:column(3))
  expect amounts_of(intake).map(stated => stated.mark) == [:debit, :credit]
}

type Arrangement = names_first | names_last | marks_after | marks_before

test "columns of balances with no headings are asked about, and each is read with its own signs" (
  first: (u16, Bool),
  others: List<(u16, Bool)>,
  arrangement: Arrangement,
) {
  balances = ([first] + others[..min(others.size, 3)]).map(((cents, is_debit)) => {
    Money.units(if is_debit { Int(cents) + 1 } else { -Int(cents) - 1 })
  })

  lines = [("Cash", 1), ("Capital", -1)].map(((name, sign)) => {
    cells = balances.map(balance => written(balance * sign, arrangement)).join("\t")
    if arrangement == :names_last { "{cells}\t{name}" } else { "{name}\t{cells}" }
  })

  var intake = pasted(lines.join("\n"))
  expect choice_of(intake) == if balances.size > 1 { :open } else { :needless }

  for i, balance in balances {
    at = match arrangement {
      :names_first => i + 1
      :names_last => i
      :marks_after => 2 * i + 1
      :marks_before => 2 * i + 2
    }

    intake.choose(:column(at))
    expect amounts_of(intake).map(stated => (stated.mark else :debit).balance(stated.amount))
      == [balance, -balance]
  }
}

fn written(balance: Money, arrangement: Arrangement) -> Text {
  match arrangement {
    :names_first | :names_last => "{balance}"
    :marks_after => "{balance.abs()}\t{side_of(balance).mark}"
    :marks_before => "{side_of(balance).mark}\t{balance.abs()}"
  }
}

test "a sheet's only column of amounts gets no question, even if the page won't use it" {
  intake = pasted("Account,Opening balance\nCash,5\nSales,-5")
  expect choice_of(intake) == :needless and amounts_of(intake).is_empty()
}

test "two columns that take turns, or are headed by their sides, are one pair" {
  text = each(
    "Cash,5.00,0.00\nSales,0.00,5.00\nTotal,5.00,5.00",
    "Item,Debits to date,Credits to date\nCash,7.00,2.00\nSales,1.00,6.00",
  )
  expect choice_of(pasted(text)) == :needless
}

test "account numbers aren't taken for the balances when those have fractions of a cent" {
  expect choice_of(pasted("1000,Bank,5.0001\n4000,Sales,-5.0001")) == :open
}

test "a column that's headed as credits isn't read as the debits" {
  intake = pasted(
    each(
      "Item,Credit USD,Debit USD\nCash,,5.00\nSales,5.00,",
      "Account,Credit,Debit,Normal side\nPetty cash,,,Debit\nCash,,5.00,Debit\nSales,5.00,,Credit",
    )
  )
  expect amounts_of(intake) == [Stated { amount: 5 }, Stated { amount: 0, credit: 5 }]
  expect choice_of(intake) == :needless
}

test "there's a question if a column would be read against its heading" {
  expect choice_of(pasted("Item,Credit USD,Other\nCash,,5.00\nSales,5.00,")) == :open

  var intake = pasted("Account,Debit,Credit\nCash,5.00,\nSales,,5.00")
  intake.set_layout(Layout { ..intake.source.layout(), roles: [:name, :credit, :debit] })
  expect choice_of(intake) == :open
  intake.choose(:pair(2, 1))
  expect choice_of(intake) is :made(_)
}

fn decided_about(text: Str) -> Intake {
  var intake = pasted(text)
  intake.map_by_hand([AccountId { number: "", name: "Other" }], Treatment.all_to(:other_assets))
  intake
}

fn lines_mapped_by_hand(intake: Intake) -> List<Int> {
  entries = intake.source.sheet(intake.source.layout()).entries()
  entries.filter(entry => intake.by_hand.has(entry.id)).map(entry => entry.line)
}

test "a decision outlasts its account's absence" {
  var intake = decided_about("Cash,1\nOther,5")
  intake.set_text(each("", "Cash,1", "Cash,1\nOthe,5"))
  intake.set_text("Cash,1\nRent,2\nOther,{each(5, 6)}")
  expect lines_mapped_by_hand(intake) == [3]
}

test "a decision outlasts a sheet that's pasted twice" {
  var intake = decided_about("Cash,1\nOther,5")
  intake.set_text("Cash,1\nOther,5\nCash,1\nOther,5")
  expect lines_mapped_by_hand(intake) == [2]
  intake.set_text("Cash,1\nOther,5")
  expect lines_mapped_by_hand(intake) == [2]
}

test "a decision goes to no account that may be another, and comes back with its own line" {
  var intake = decided_about("Cash,1\nOther,5\nOther,7")
  intake.set_text(each("Cash,1\nOther,8", "Cash,1\nOther,7", "Cash,1\nOther,2\nOther,3\nOther,4"))
  expect lines_mapped_by_hand(intake) == []
  intake.set_text("Cash,1\nOther,7\nOther,5")
  expect lines_mapped_by_hand(intake) == [3]
}

test "an account that's being retyped doesn't take the decision of one that was deleted" {
  var intake = decided_about("Cash,1\nOther,5\nOther,7")
  for rest in ["Other,\nOther,7", "Other,7", "Other,", "Other,12"] {
    intake.set_text("Cash,1\n{rest}")
  }

  expect lines_mapped_by_hand(intake) == []
}

test "a saved decision with no line is kept for when its account comes back" {
  var intake = decided_about("Cash,1")
  intake.set_text("Cash,2")
  intake.set_text("Cash,2\nOther,5")
  expect lines_mapped_by_hand(intake) == [2]
}

test "the row of years that heads the columns isn't counted as an account" {
  var intake = pasted("Acme Sales Ltd,2026,2025\nCash,500,400\nSales,-500,-400")
  intake.choose(:column(1))
  expect choice_of(intake) is :made(used) and name_columns(used) == "column 2, 2026"
  expect amounts_of(intake).map(stated => stated.amount) == [500, -500]
}

test "a decision outlasts a change to whether its name's digits are a number" {
  var intake = pasted("Cash,1\n1099 Office help,5\nRent,9")
  id = AccountId { number: "", name: "1099 Office help" }
  intake.map_by_hand([id], Treatment.all_to(:payroll))
  for first in ["1000 Cash", "Cash"] {
    intake.set_text("{first},1\n1099 Office help,5\nRent,9")
    expect lines_mapped_by_hand(intake) == [2]
  }
}

test "an old client keeps its swapped sides, and its confirmation unless an account's id changes" {
  first = each("Cash", "1000 Cash")
  var intake = pasted("{first},1\n1099 Office help,5\nRent,9")
  intake.set_side(AccountId { number: "1099", name: "Office help" }, :credit)
  intake.confirm(:natural)
  intake.refile_old_ids()
  entries = intake.source.sheet(intake.source.layout()).entries()
  expect entries.map(entry => intake.sides.get(entry.id)) == [none, some(:credit), none]
  expect (intake.convention is none) == (first == "Cash")
}

test "a column of broken formulas is asked about, even where it's all that its lines have" {
  text = each(
    "Account,2026,2025\nCash,#REF!,\nSales,#N/A,\nOld cash,,4\nOld sales,,-4",
    "Cash,#REF!,4\nSales,#REF!,-4",
    "Cash #REF! 4.00\nSales #REF! -4.00",
    "Cash 4.00 #VALUE!\nSales -4.00 #VALUE!",
  )
  expect choice_of(pasted(text)) == :open
}

test "a sheet's only pair gets no question for having broken formulas" {
  intake = pasted("Account,Debit,Credit\nCash,#REF!,#REF!\nSales,,#DIV/0!")
  expect choice_of(intake) == :needless and amounts_of(intake).is_empty()
}

fn doubted_lines(intake: Intake) -> List<Int> {
  intake.source.sheet(intake.source.layout()).doubtful_lines().map(line => line.row.line)
}

test "a subtotal of an account that's left out is doubted while it adds up, however it's edited" {
  var intake = pasted("Checking,500\nSavings,300\nSuspense,50\nCash and bank,850")
  for text in ["Suspense,50", "Savings,300"] { intake.set_verdict(LineId { text }, :leave_out) }
  intake.set_text("Checking,510\nSavings,300\nSuspense,50\nCash and bank,860")
  expect doubted_lines(intake) == [4]
  intake.set_text("Checking,510\nSavings,300\nSuspense,50\nCash and bank,850")
  expect doubted_lines(intake) == []
}

test "a subtotal that only shows once a line is left out stays doubted until all are back" {
  var intake = pasted("Checking,500\nMemo,20\nSavings,300\nSuspense,50\nCash and bank,850")
  left_out = [LineId { text: "Memo,20" }, LineId { text: "Suspense,50" }]
  expect doubted_lines(intake) == []
  for line in left_out {
    intake.leave_out_account(line, intake.source.sheet(intake.source.layout()))
    expect doubted_lines(intake) == [5]
  }

  intake.set_verdicts(left_out, none)
  expect doubted_lines(intake) == []
}
