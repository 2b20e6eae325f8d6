fn range_number(number: Str) -> Int? { AccountId { number, name: "" }.range_number() }

test "a range goes by an account's main number" {
  expect range_number(each("4000", "4000-10", "4000.2", "GL4000", "04000")) == 4000
  expect range_number("1-1100") == 11100
  expect range_number(each("", "CASH", "99999999999999999999999")) is none
}

test "a keyword matches whole words and their plurals, whatever their case or accents" {
  expect Words.of(each("RENT", "Office rent", "Rents paid", "Shop:Rent/rates")).mention("rent")
  expect not Words.of(each("Current account", "Rental", "")).mention("rent")
  expect Words.of("Café – sales taxes").mention(each("cafe", "sales tax"))
  expect Words.of("Owner’s draw").mention(plain_words(" Owner's  DRAW "))
}
