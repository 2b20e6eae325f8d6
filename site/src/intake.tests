fn confirmed() -> Intake {
  var intake = Intake { book: RuleBook {} }
  intake.set_text("Account,2025,2026\nCash,4,5\nSales,-4,-5")
  intake.set_layout(Layout {
    separator: :comma,
    decimal: :point,
    roles: [:name, :ignored, :balance],
  })

  intake.convention = :negative_credits
  intake
}

test "a correction keeps the chosen columns, but the signs have to be confirmed again" {
  var intake = confirmed()
  intake.set_text("Account,2025,2026\nCash,4,6\nSales,-4,-6")
  expect intake.source.layout().roles == [:name, :ignored, :balance]
  expect intake.convention is none
}

test "a sheet of another shape has its columns guessed afresh" {
  var intake = confirmed()
  intake.set_text("1000\tCash\t5")
  expect intake.source.layout().roles == [:number, :name, :balance]
}

test "the same text with other line endings changes nothing" {
  var intake = confirmed()
  intake.set_text("\u{feff}Account,2025,2026\r\nCash,4,5\rSales,-4,-5")
  expect intake == confirmed()
}

test "whatever could change a balance takes back the confirmation" {
  var intake = confirmed()
  match each("layout", "verdict", "convention", "side") {
    "layout" =>
      intake.set_layout(Layout { separator: :comma, decimal: :point, roles: [:name, :balance] })
    "verdict" => intake.set_verdict(LineId { text: "Cash,4,5" }, :leave_out)
    "convention" => intake.pick(:negative_debits)
    else => intake.set_side(AccountId { number: "", name: "Cash" }, :credit)
  }

  expect intake.convention is none
}
