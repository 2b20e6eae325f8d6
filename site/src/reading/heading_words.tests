import ../books/money { Money }
import ./entry { Stated }
import ./helpers { account_lines, pasted, readings, sheet_of }
import ./sheet { describe }

test "a heading with a year in it is a heading" {
  sheet = sheet_of(
    pasted("No,Account,Debit 2026,Credit 2026,Debit 2025,Credit 2025\n1000,Cash,130.00,,100.00,")
  )
  expect sheet.lines[0].reading == :no_amount
  expect sheet.entries().map(entry => entry.id.title()) == ["1000 Cash"]
}

table Dating | debit: Str     | credit: Str {
  after      | "Debit YEAR"   | "Credit YEAR"
  before     | "YEAR Debit"   | "YEAR Credit"
  short      | "Dr YEAR"      | "Cr. YEAR"
  bracketed  | "DEBIT (YEAR)" | "CREDIT (YEAR)"
  dashed     | "Debit - YEAR" | "Credit - YEAR"
  currency   | "Dr YEAR $"    | "Cr YEAR $"
  plural     | "Debits YEAR"  | "Credits YEAR"
  fiscal     | "Dr FY YEAR"   | "Cr FY YEAR"
}

type Year = Int where 1990 <= it <= 2099

test "however its headings are dated, a sheet's accounts are just the lines below them" (
  dating: Dating,
  year: Year,
  first_cents: u16,
) {
  first_heading = each("Account", "Cost centre", "")
  headings = "{dating.debit};{dating.credit}".replace("YEAR", "{year}")
  amount = Money.units(first_cents)
  sheet = sheet_of(pasted("{first_heading};{headings}\nCash;{amount};\nSales;;{year}"))
  expect sheet.doubtful_lines().is_empty()
  expect sheet.entries().map(entry => (entry.line, entry.stated))
    == [(2, Stated { amount }), (3, Stated { amount: 0, credit: Money(year) })]
}

test "an account whose marked amount could be a year is still an account" (year: Year) {
  name = each("Rent", "Opening balance", "Opening balance 2025")
  expect account_lines("{name};{each("Dr {year}", "{year} Credit")}\nCash;5 Dr").size == 2
  expect account_lines("Rent;Dr {year};Cr 1989\nCash;5;\nSales;;5").size == 3
  expect account_lines("Rent;Dr 2000;Cr 2010\nCash;5;\nSales;;6").size == 3
}

test "an account isn't taken for the headings because its amount could be a year" (year: Year) {
  line = each(
    "Rent;{year};Dr",
    "Rent;{year};Credit",
    "Opening balance;{year};Cr",
    "Opening balance;{year};",
  )
  above = each("", "Account;Balance;Dr/Cr\n", "Till;1.00;Dr\n")
  sheet = sheet_of(pasted("{above}{line}\nCash;5.00;Dr\nSales;5.00;Cr"))
  expect sheet.doubtful_lines().is_empty()
  expect sheet.entries().any(entry => entry.stated.amount == Money(year))
}

test "headings are still found beside a year" {
  headings =
    each("Account,2026,Dr", "Item,2026,Dr/Cr", "Item,2026,Debit,Credit", "Opening,2026,Name")
  expect readings("{headings}\nCash,5,Dr\nSales,5,Cr")[0] == :no_amount
}

test "any column's name can have a year, and may come first" {
  text = each(
    ",Balance 2026,Balance 2025\nCash,5,4\nSales,-5,-4",
    "Dr 2026,Cr 2026,Account\n5,,Cash\n,5,Sales",
  )
  expect sheet_of(pasted(text)).lines.map(line => describe(line.reading))
    == ["Heading, or no balance", "Account", "Account"]
}

test "beside the heading of the names, a side with any short date is a heading" {
  sheet =
    sheet_of(pasted("{each("Account,Debit 2026", "Account name,Dr 26,Cr 26")}\nCash,5\nSales,-5"))
  expect sheet.entries().map(entry => entry.line) == [2, 3]
}

test "a number that's far too long is no year, and breaks nothing" {
  expect sheet_of(pasted("-9223372036854775808,2026")).lines.size == 1
}

test "an account isn't taken for the headings because its formula is broken" {
  line = each("Rent,#NAME?,", "Opening balance,#REF!,", "Rent,#N/A,Dr")
  expect readings("{line}\nCash,5.00,Dr\nTill,2.00,Dr\nSales,9.00,Cr")[0]
    is :doubtful(:unreadable(_))
}

test "headings are still found if one of them is a broken formula" {
  headings = each("Account,#REF!,2025", "Item,#REF!,Balance 2025")
  expect readings("{headings}\nCash,#REF!,4\nSales,#REF!,-4")[0] == :no_amount
}
