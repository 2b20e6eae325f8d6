fn headed(index: Size, heading: Str) -> ColumnId {
  ColumnId { index, headings: ["2026", heading], is_for_amounts: true }
}

test "headings say which of two columns has the debits, and otherwise it's the left" {
  expect balances_in([headed(1, each("Debit", "In")), headed(2, each("Cr", "Out"))]) == :pair(1, 2)
  expect balances_in([headed(1, "Credit"), headed(2, each("Debit", "Out"))]) == :pair(2, 1)
  expect balances_in([headed(1, "In"), headed(2, "Debit")]) == :pair(2, 1)
}

test "it takes one column, or one for each side" {
  expect balances_in([headed(4, "End")]) == :column(4)
  expect balances_in([]) is none and balances_in([headed(1, "Debit"), headed(3, "Debit")]) is none
  expect balances_in([headed(1, "Debit"), headed(2, "Credit"), headed(3, "End")]) is none
}
