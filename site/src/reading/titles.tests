import ./helpers { last_reading }

test "with single spaces, a year or a page number isn't taken for a balance" {
  expect last_reading(
    "Cash 5.00\n{each("As at 31 March 2026", "Page 1", "Account Debit 2026 Credit 2026")}"
  ) == :doubtful(:dated_title)
  expect last_reading("Cash 5.00\nRent 2026") is some(:account(_))
}
