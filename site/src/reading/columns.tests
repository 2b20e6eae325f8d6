fn columns_in(text: Str, verdicts: Map<LineId, Verdict> = Map()) -> List<WholeColumn> {
  whole_columns(Grid(text.lines(), :comma), verdicts)
}

// Each column that's for amounts, by its position and with its first amounts.
fn amounts(text: Str, verdicts: Map<LineId, Verdict> = Map()) -> List<Text> {
  columns_in(text, verdicts)
    .filter(column => column.id.is_for_amounts)
    .map(column => "{column.id.index + 1}: {column.amounts.join(" ")}")
}

test "amounts are told from names, notes and blanks" {
  text = "Account,Note,Debit,Credit,Budget,\nCash,ok,1,,,\n401k,see,2,,,\nTill,12,3,,,\nSafe,,4,,,"
  expect amounts(text) == ["3: 1 2 3", "4: "]
  expect columns_in(text).map(column => column.id.heading())
    == ["Account", "Note", "Debit", "Credit", "Budget"]
}

test "a column is found however far down its amounts start" {
  text = "Account,Before,Now\n" + "Cash,5,{each("", "n/a")}\n".repeat(400) + "Sales,-5,7"
  expect amounts(text) == ["2: 5 -5", "3: 7"]
}

test "an amount that's cut in two makes no column until its line is counted" {
  text = "Account,Balance\nCash,1,200\nTill,5\nSales,-7"
  expect amounts(text) == ["2: 5 -7"]
  expect amounts(text, Map.of(["Cash,1,200"], line => (LineId { text: line }, Verdict.count)))
    == ["2: 1 5 -7", "3: 200"]
}

test "headings that single spaces have cut aren't put over the wrong column" {
  grid = Grid("2026 2025\nCash 5.00 4.00".lines(), :space)
  expect whole_columns(grid, Map()).map(column => column.id.heading()) == ["", "", ""]
}

expect amounts("Cash,1.00499,4\nSales,-1.00499,-4") == ["2: 1.00499 -1.00499", "3: 4 -4"]
