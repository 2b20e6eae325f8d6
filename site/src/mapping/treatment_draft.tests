fn two_shares(first: Str, second: Str, category: CategoryId? = :travel) -> TreatmentDraft {
  TreatmentDraft {
    shares: [
      ShareDraft { category: :office, percent: first },
      ShareDraft { category, percent: second },
    ],
  }
}

test "a draft says what's wrong with it" {
  expect two_shares(" 62,5 % ", "37.50").mistake(Chart.standard()) is none
  expect two_shares("60", "39.99").mistake(Chart.standard())
    == "The shares come to 99.99%, and have to come to 100%."
  expect two_shares("60", "40", none).mistake(Chart.standard()) == "Choose a category."
  expect two_shares("60", "40", :office).mistake(Chart.standard())
    == "A category can only have one share."
  expect two_shares("100", each("", "0", "-5", "101", "0.001", "half")).mistake(Chart.standard())
    == "Give each share a percentage from 0.01 to 100."
}

test "a category for negative balances only counts while its box is ticked" {
  draft = two_shares("60", "40")
  expect TreatmentDraft { ..draft, when_negative: :cash }.finish().when_negative is none
  expect TreatmentDraft { ..draft, moves_when_negative: true }.mistake(Chart.standard())
    == "Choose where a negative balance goes."
}

test "a new share keeps the total at 100%, and so does going back to one share" {
  var draft = two_shares("60", "15")
  draft.add_share()
  draft.add_share()
  expect draft.shares.map(share => share.percent) == ["60", "15", "12.5", "12.5"]
  for _ in 0..3 { draft.remove_share(1) }
  expect draft.finish() == Treatment.all_to(:office)
}

test "a draft that names a missing category says which" {
  var chart = Chart.standard()
  chart.change(chart.categories_without(:travel))
  expect two_shares("60", "40").mistake(chart)
    == "This names Travel and vehicles, which is missing from the chart."
}
