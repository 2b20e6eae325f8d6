test "a balance is negative when it's on the wrong side for its category" {
  bank = Treatment { split: Split.all_to(:cash), when_negative: :overdraft }
  expect bank.split_for(-0.01, Chart.standard()) == Split.all_to(:overdraft)
  expect bank.split_for(each(0, 0.01), Chart.standard()) == Split.all_to(:cash)

  supplier = Treatment { split: Split.all_to(:payables), when_negative: :prepaid }
  expect supplier.split_for(0.01, Chart.standard()) == Split.all_to(:prepaid)
  expect supplier.split_for(each(0, -0.01), Chart.standard()) == Split.all_to(:payables)
}

test "a negative balance stays put if it has nowhere else to go" {
  expect Treatment.all_to(:receivables).split_for(-500, Chart.standard())
    == Split.all_to(:receivables)
}

fn matches(pattern: Pattern, number: Str, name: Str) -> Bool {
  pattern.matches(Subject.of(AccountId { number, name }))
}

test "a range includes both of its ends, and never looks at the name" {
  expect matches(:range(4000, 4999), each("4000", "4999", "4999-10"), "")
  expect not matches(:range(4000, 4999), each("3999", "5000", "", "40000"), "4500")
  expect not matches(:keywords(["4500"]), "4500", "Sales")
}

expect Pattern.range(6100, 6100).describe() == "number 6100"
