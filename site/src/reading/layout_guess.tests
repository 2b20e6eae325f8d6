fn roles(text: Str) -> Text {
  guess_layout(Grid(text.lines(), :bar)).roles.map(role => role.name).join(" ")
}

test "headings name the columns, in any order" {
  expect roles("Acme|\nName|Type|Code|Credit|Debit\nCash|Bank|1000||5\nSales|Income|4000|5|")
    == "name kind number credit debit"
  expect roles("Amount|Account\n500|Cash\n300|Sales") == "balance name"
  expect roles("Account|Dr (Cr)\nCash|5\nSales|(5)") == "name balance"
}

test "columns with no headings go by what's in them" {
  expect roles("1000|Cash|5.00|\n4000|Sales||5.00") == "number name debit credit"
  expect roles("Asset|Cash|5|Dr\nAsset|Stock|5|Cr") == "kind name balance mark"
  expect roles("Name|In|Out\nCash|5|\nSales||5") == "name debit credit"
  expect roles("1000|5.00\n4000|-5.00") == "number balance"
}

test "a closing balance is taken, and not the movements or an earlier year" {
  expect roles("Account|Opening balance|Debit|Credit|Closing balance\nCash|1|5|2|4")
    == "name ignored ignored ignored balance"
  expect roles("Account|Prior year|This year\nCash|1|5") == "name ignored balance"
  expect roles("Account|2026|2025\nCash|1|5") == "name balance ignored"
}

test "a sheet with no amounts gets no roles" {
  expect roles("") == "" and roles("Dear Sam|here it is") == "ignored ignored"
}

expect guess_layout(Grid(["Kasse;1.200,50"], :semicolon)).decimal == :comma

test "amounts with cents aren't taken for the account numbers" {
  expect roles("1500.00||Cash\n|1700.00|Sales\n200.00||Rent") == "debit credit name"
  expect not roles("1500.00|Cash|1450.00\n80.25|Rent|75.00").contains("number")
  expect not roles("Account|Per GL|Budget\nCash|1500.00|1450.00\nRent|80.25|75.00")
    .contains("number")
}

test "account numbers can still have a sub-account after a point" {
  expect roles("1000|Cash|5.00\n1000.10|Till|2.00\n4000.25|Sales|7.00") == "number name balance"
}
