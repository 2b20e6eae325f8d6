const listed: List<(Text, Text)> = [
  ("1400", "Prepaid rent"), ("1500", "Café float"), ("2000", "400"), ("6100", "Rent"),
  ("6110", "Rent of vans"), ("400", "Suspense"), ("6200", "Cafe"), ("Van", "Vehicles"),
]

fn codes_for(typed: Str) -> List<Text> {
  categories = List.filled_by(listed.size, i => Category {
    id: :own(i),
    code: listed[i].0,
    label: listed[i].1,
    section: :assets,
    side: :debit,
  })

  look_up(categories, typed).map(category => category.code)
}

test "a whole name or code comes first, whatever its case and outer spaces" {
  expect codes_for(each("Rent", "rent", " RENT ")) == ["6100", "1400", "6110"]
  expect codes_for("\u{a0}rent").first() == "6100"
  expect codes_for("vAN ") == ["Van", "6110"]
}

test "a code wins over a name that's listed before it" {
  expect codes_for("400") == ["400", "1400", "2000"]
}

test "accents count in a whole name, though not in finding the rest" {
  expect codes_for("cafe") == ["6200", "1500"]
  expect codes_for("café") == ["1500", "6200"]
}

test "anything else lists its matches in order" {
  expect codes_for("ren") == ["1400", "6100", "6110"]
  expect codes_for("6110 rent") == ["6110"]
  expect codes_for(each("", " ")) == listed.map(it => it.0)
  expect codes_for("rents").is_empty()
}
