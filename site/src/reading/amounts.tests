import ../books/money { show }

test "the ways of writing a positive amount" {
  cell = each("1234.5", "1,234.50", "$ 1,234.50", "+1234.5000", "1'234.50", "1\u{a0}234.50 USD")
  expect read_amount(cell, :point) == Written { amount: 1234.5 }
  expect read_amount(each("1.234,50", "1 234,5 €"), :comma) == Written { amount: 1234.5 }
  expect read_amount("₹12,34,567", :point) == Written { amount: 1234567 }
  expect read_amount(".07", :point) == Written { amount: 0.07 }
}

test "the ways of writing a negative amount" {
  cell = each("-12.30", "(12.30)", "12.30-", "$(12.30)", "($12.30)", "-$12.30", "−12.30")
  expect read_amount(cell, :point) == Written { amount: -12.3 }
}

test "a mark can come before or after the number" {
  cell = each("12.30 CR", "12.30Cr", "12.30 cr.", "Cr. 12.30", "CR 12.30", "12.30 C")
  expect read_amount(cell, :point) == Written { amount: 12.3, mark: :credit }
  expect read_amount("(5) Dr", :point) == Written { amount: -5, mark: :debit }
}

expect read_amount("12.30 C$", :point) == Written { amount: 12.3 }

test "no country's dollar changes an amount's side" {
  country =
    each("A", "AU", "B", "C", "CA", "CAD", "EC", "HK", "J", "NT", "NZ", "R", "RD", "S", "US")
  if read_amount(each("12.30 {country}$", "{country}$12.30"), :point) is some(written) {
    expect written == Written { amount: 12.3 }
  }
}

test "a dash is zero" {
  expect read_amount(each("-", "$ -", "—"), :point) == Written { amount: 0 }
}

test "what's doubtful is refused, and never rounded or guessed" {
  cell = each(
    "",
    ".",
    "Cr",
    "1.005",
    "12,50",
    "0,125",
    "1,2345",
    "1O0",
    "1e5",
    "--5",
    "(-5)",
    "(5",
    "#REF!",
    "C100",
    "$5$5",
    "1.2.3",
  )
  expect read_amount(cell, :point) is none
}

test "amounts stop short of a trillion" {
  expect read_amount("999,999,999,999.99", :point) == Written { amount: 999_999_999_999.99 }
  expect read_amount("1,000,000,000,000", :point) is none
}

test "an amount reads back as it was written" (cents: i32) {
  amount = Money.units(cents)
  expect read_amount(show(amount), :point) == Written { amount }
  european = show(amount).replace(",", " ").replace(".", ",").replace(" ", ".")
  expect read_amount(european, :comma) == Written { amount }
  expect guess_decimal([european]) == :comma and guess_decimal([show(amount)]) == :point
}

expect guess_decimal(["1,250", "300"]) == :point
expect guess_decimal(["1.250", "300"]) == :comma
