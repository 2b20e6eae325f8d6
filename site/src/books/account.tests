fn range_number(number: Str) -> Int? { AccountId { number, name: "" }.range_number() }

test "a range goes by an account's main number" {
  expect range_number(each("4000", "4000-10", "4000.2", "GL4000", "04000")) == 4000
  expect range_number("1-1100") == 11100
  expect range_number(each("", "CASH", "99999999999999999999999")) is none
}

test "a keyword matches whole words and their plurals, whatever their case or accents" {
  expect Words.of(each("RENT", "Office rent", "Rents paid", "Shop:Rent/rates")).mention("rent")
  expect not Words.of(each("Current account", "Rental", "")).mention("rent")
  expect Words.of("Café – sales taxes").mention(each("cafe", "sales tax"))
  expect Words.of("Owner’s draw").mention(plain_words(" Owner's  DRAW "))
}

test "a range takes a drawn number without its letters or its sub-account" (main: u32, sub: u16) {
  number = Int(main) + 100
  expect range_number("{main}") == Int(main)
  expect range_number("{each("", "GL", "A-")}{number}{each("-", ".", "/")}{sub}") == number
}

// Several of these begin or end with another, so that a match on part of a word would show.
table Word | written: Str | plain: Str {
  rent     | "Rent"       | "rent"
  rents    | "RENTS"      | "rents"
  rental   | "rental"     | "rental"
  current  | "Current"    | "current"
  tax      | "tax"        | "tax"
  taxes    | "Taxes"      | "taxes"
  cafe     | "CAFÉ"       | "cafe"
  cafes    | "Café’s"     | "cafes"
  year     | "2026"       | "2026"
}

table Gap | text: Str {
  space   | " "
  wide    | "  "
  slash   | "/"
  dash    | " – "
  colon   | ":"
  fixed   | "\u{a0}"
}

test "a name mentions a phrase just when its words are there in a row, the last perhaps plural" (
  name: List<(Word, Gap)>,
  first: Word?,
  last: Word,
) {
  var is_there = false
  for i, (word, _) in name {
    is_last = ["", "s", "es"].any(ending => word.plain == "{last.plain}{ending}")
    if is_last and (first is none or (i > 0 and name[i - 1].0 == first)) { is_there = true }
  }

  written = name.map(((word, gap)) => "{word.written}{gap.text}").join("")
  typed = "{first?.written else ""} {last.written}"
  expect Words.of(written).mention(plain_words(typed)) == is_there
}
