test "a balance is negative when it's on the wrong side for its category" {
  bank = Treatment { split: Split.all_to(:cash), when_negative: :overdraft }
  expect bank.split_for(-0.01) == Split.all_to(:overdraft)
  expect bank.split_for(each(0, 0.01)) == Split.all_to(:cash)

  supplier = Treatment { split: Split.all_to(:payables), when_negative: :prepaid }
  expect supplier.split_for(0.01) == Split.all_to(:prepaid)
  expect supplier.split_for(each(0, -0.01)) == Split.all_to(:payables)
}

test "a negative balance stays put if it has nowhere else to go" {
  expect Treatment.all_to(:receivables).split_for(-500) == Split.all_to(:receivables)
}
