import ./reading/helpers { pasted, sheet_of }
import ./reading/signs { try_conventions }

fn confirmed() -> Intake {
  var intake = pasted("Account,2025,2026\nCash,4,5\nSales,-4,-5")
  intake.set_layout(Layout {
    separator: :comma,
    decimal: :point,
    roles: [:name, :ignored, :balance],
  })

  intake.confirm(:negative_credits)
  intake
}

test "a correction keeps the chosen columns, but the signs have to be confirmed again" {
  var intake = confirmed()
  intake.set_text("Account,2025,2026\nCash,4,6\nSales,-4,-6")
  expect intake.source.layout().roles == [:name, :ignored, :balance]
  expect intake.convention is none
}

test "a sheet of another shape keeps the chosen layout, until the page is told to guess again" {
  var intake = confirmed()
  intake.set_text("1000\tCash\t5")
  expect intake.source.layout() == confirmed().source.layout()
  intake.guess_again()
  expect intake.source.layout().roles == [:number, :name, :balance]
}

test "the same text with other line endings changes nothing" {
  var intake = confirmed()
  intake.set_text("\u{feff}Account,2025,2026\r\nCash,4,5\rSales,-4,-5")
  expect intake == confirmed()
}

test "whatever could change a balance takes back the confirmation" {
  var intake = confirmed()
  line = LineId { text: "Cash,4,5" }
  match each(
    "layout",
    "guess",
    "answer",
    "no answer",
    "doubt",
    "account",
    "reset",
    "convention",
    "side",
  ) {
    "answer" => intake.choose(:column(1))
    "no answer" => intake.withdraw_answer()
    "guess" => intake.guess_again()
    "layout" =>
      intake.set_layout(Layout { separator: :comma, decimal: :point, roles: [:name, :balance] })
    "doubt" => intake.answer_doubts([line], :leave_out)
    "account" => intake.leave_out_account(line, sheet_of(intake))
    "reset" => intake.reset_line(line)
    "convention" => intake.pick(:negative_debits)
    else => intake.set_side(AccountId { number: "", name: "Cash" }, :credit)
  }

  expect intake.convention is none
}

test "a saved confirmation of one column doesn't count for a sheet that's now read as two" {
  saved = Intake { ..pasted("Name,Debit,Credit\nCash,5,\nSales,,5"), convention: :negative_credits }
  entries = sheet_of(saved).entries()
  trials = try_conventions(entries, true, Map())
  expect saved.confirmed_among(trials) is none
  expect saved.convention_among(trials).accounts(entries, Map()).map(it => it.balance) == [5, -5]
}
