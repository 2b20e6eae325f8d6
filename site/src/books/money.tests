expect show_balance(-1234567.5) == "1,234,567.50 Cr"
expect show_balance(0.07) == "0.07 Dr"
expect show_balance(0) == "0.00"
expect Side.credit.part_of(-5) == 5 and Side.debit.part_of(-5) is none

test "totals keep each side apart, and report a single cent" {
  expect Totals.of([10, -4, 2.5, -8.5]) == Totals { debits: 12.5, credits: 12.5 }
  expect Totals.of([]).verdict() == "In balance: debits equal credits"
  expect Totals.of([10, -9.99]).verdict() == "Out of balance: debits exceed credits by 0.01"
  expect Totals.of([10, -1010]).verdict() == "Out of balance: credits exceed debits by 1,000.00"
}

test "whole units are the nearest, and a half goes up in size on either side" {
  amounts: List<Money> = [0, 0.49, 0.5, 1.5, 2.5, 1099.99, 999_999_999_999.5]
  whole = Precision.whole_units
  expect amounts.map(it => whole.show(whole.round(it)))
    == ["0", "0", "1", "2", "3", "1,100", "1,000,000,000,000"]
  expect amounts.all(it => whole.round(-it) == -whole.round(it))
}
