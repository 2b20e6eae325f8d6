import ./account { AccountId }

fn clues_for(difference: Money) -> List<Text> {
  clues(
    [Account { id: AccountId { number: "40", name: "Fees" }, line: 3, balance: -50 }],
    difference,
  )
}

expect clues_for(0).is_empty()
expect clues_for(-100) == ["40 Fees, on line 3, is half the difference, so it may be a debit."]
expect clues_for(-50) == ["40 Fees, on line 3, equals the difference, so it may be counted twice."]
expect clues_for(100) == ["A credit of 100.00 may be missing."]
expect clues_for(-0.27)[0] == "The difference divides by 9, as it does when two digits are swapped."
