import ./helpers { cut }

test "an aligned report keeps debits and credits in their own columns" {
  report = """
    Trial balance of a firm with a long name

    Account         Debit     Credit
    Café float   $  50.00
    Sales                   1,050.00
    Rent         1,000.00
    """
  expect cut(report)[1..]
    == ["Account/Debit/Credit", "Café float/50.00/", "Sales//1,050.00", "Rent/1,000.00/"]
}

test "a long title stays in the first column of an aligned report" {
  report = "Trial balance for the year\nCash     1,000,050.00\nSales   -1,000,050.00"
  expect cut(report)[0] == "Trial balance for the year/"
  expect cut("Petty cash  5,000.00\nSales      -5,000.00\n      $10,000,000.00")[2]
    == "/$10,000,000.00"
}

test "single spaces leave a name's digits in the name" {
  expect cut("2100 Visa 4417 80.00 Cr\n1000 Till 2 15\n3000 Capital 0.00 9.00")
    == ["2100 Visa 4417/80.00 Cr", "1000 Till 2/15", "3000 Capital/0.00/9.00"]
}

test "an unclosed quote stays on its own line" {
  expect cut("\"Pipes\t5\nCash\t7\nRods 3\"\t9") == ["\"Pipes/5", "Cash/7", "Rods 3\"/9"]
}

test "each line that isn't blank gives one row, with its own number" (
  text: Text,
  separator: Separator,
) {
  lines = text.lines()
  rows = cut_rows(lines, separator)
  expect rows.size == lines.count(line => not line.is_blank())
  expect rows.all(row => lines[row.line - 1] == row.text)
}
