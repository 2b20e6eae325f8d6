fn amounts(balance: Money, percents: [Percent]) -> List<Money> {
  split = Split { shares: percents.map(percent => Share { category: :office, percent }) }
  split.divide(balance).map(portion => portion.amount)
}

test "the odd cent goes to the share that rounding cost the most" {
  expect amounts(100.01, [30, 70]) == [30.00, 70.01]
  expect amounts(1.00, [33.33, 33.33, 33.34]) == [0.33, 0.33, 0.34]
}

test "between equal shares, the odd cent goes to the first" {
  expect amounts(0.01, [50, 50]) == [0.01, 0]
  expect amounts(0.03, [25, 25, 25, 25]) == [0.01, 0.01, 0.01, 0]
}

test "a credit is split as the same debit would be" (cents: u32) {
  balance = Money.units(cents)
  expect amounts(-balance, [12.5, 20, 67.5]) == amounts(balance, [12.5, 20, 67.5]).map(it => -it)
}

test "the largest balance splits exactly" {
  expect amounts(999_999_999_999.99, [0.01, 99.99]) == [100_000_000.00, 999_899_999_999.99]
}

test "so does the largest that a debit and a negative credit can make together" {
  expect amounts(-1_999_999_999_999.98, [0.01, 99.99]) == [-200_000_000.00, -1_999_799_999_999.98]
}

type Cut = Int where 0 < it < 100_00

test "any split gives what std's largest remainder method does" (cents: i32, cuts: List<Cut>) {
  edges = Set.of([0, 100_00] + cuts.map(cut => Int(cut))).into_list().sorted()
  weights = List.filled_by(edges.size - 1, i => edges[i + 1] - edges[i])
  balance = Money.units(cents)
  expect amounts(balance, weights.map(weight => Percent.units(weight)))
    == balance.split_by_weights(weights)
}

test "the portion with the odd cent says so, on either side" {
  balance: Money = each(100.01, -100.01)
  shares: List<Share> = [
    Share { category: :office, percent: 30 },
    Share { category: :travel, percent: 70 },
  ]
  expect Split { shares }.divide(balance).map(it => it.has_odd_cent(balance)) == [false, true]
}

test "a saved split that doesn't come to 100% isn't read" {
  expect json.try_decode<Split>(`{"shares":[{"category":"cash","percent":100}]}`)
    == Split.all_to(:cash)
  expect json.try_decode<Split>(`{"shares":[{"category":"cash","percent":99.99}]}`) is none
}

expect show_percent(100) == "100%" and show_percent(12.5) == "12.5%"

test "shares that meet become one in the first's place, and odd cents are worked out afresh" {
  split = Split {
    shares: [
      Share { category: :occupancy, percent: 33.33 },
      Share { category: :insurance, percent: 33.34 },
      Share { category: :payroll, percent: 33.33 },
    ],
  }

  merged = split.following(Map.of([CategoryId.occupancy], id => (id, CategoryId.payroll)))
  expect merged.divide(100.01) == [
    Portion { category: :payroll, percent: 66.66, amount: 66.67 },
    Portion { category: :insurance, percent: 33.34, amount: 33.34 },
  ]
}
