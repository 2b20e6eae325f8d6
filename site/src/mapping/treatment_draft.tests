fn two_shares(first: Str, second: Str, category: Category? = :travel) -> TreatmentDraft {
  TreatmentDraft {
    shares: [
      ShareDraft { category: :office, percent: first },
      ShareDraft { category, percent: second },
    ],
  }
}

test "a draft says what's wrong with it" {
  expect two_shares(" 62,5 % ", "37.50").mistake() is none
  expect two_shares("60", "39.99").mistake()
    == "The shares come to 99.99%, and have to come to 100%."
  expect two_shares("60", "40", none).mistake() == "Choose a category."
  expect two_shares("60", "40", :office).mistake() == "A category can only have one share."
  expect two_shares("100", each("", "0", "-5", "101", "0.001", "half")).mistake()
    == "Give each share a percentage from 0.01 to 100."
}

test "a category for negative balances only counts while its box is ticked" {
  draft = two_shares("60", "40")
  expect TreatmentDraft { ..draft, when_negative: :cash }.finish().when_negative is none
  expect TreatmentDraft { ..draft, moves_when_negative: true }.mistake()
    == "Choose where a negative balance goes."
}

test "a new share keeps the total at 100%, and so does going back to one share" {
  var draft = two_shares("60", "15")
  draft.add_share()
  draft.add_share()
  expect draft.shares.map(share => share.percent) == ["60", "15", "12.5", "12.5"]
  for _ in 0..3 { draft.remove_share(1) }
  expect draft.finish() == Treatment.all_to(:office)
}
