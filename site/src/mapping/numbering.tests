test "a number suggests a section by its first digit" {
  numbers: List<Text> = [
    "1000", "29999", "3000-10", "4000.2", "5000A", "6999", "7000", "8000", "9999",
  ]
  expect numbers.filter_map(number => suggested_by(number)).map(it => it.label).join(", ")
    == "assets, liabilities, equity, income, expenses, expenses" + ", income or expenses".repeat(3)
}

expect suggested_by(each("", "200", "200-10", "1-1100", "GL4000", "04000", "４０００")) is none
