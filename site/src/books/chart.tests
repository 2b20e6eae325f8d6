import ./category { Section }

fn named(chart: Chart, code: Str, label: Str, section: Section = :assets) -> Category {
  Category { id: chart.new_id(), code, label, section, side: :debit }
}

fn codes_in(chart: Chart, section: Section) -> List<Text> {
  chart.categories.filter(it => it.section == section).map(it => it.code)
}

test "a category that's added or moved goes last in its section, and an edited one stays put" {
  var chart = Chart.standard()
  chart.change(chart.categories_with(named(chart, "0", "Reserves", :equity)))
  expect codes_in(chart, :equity) == ["Q10", "Q20", "Q30", "0"]
  expect chart.categories[20].code == "0"

  chart.change(chart.categories_with(Category { ..named(chart, "Z", "Z", :equity), id: :capital }))
  chart.change(chart.categories_with(Category { ..named(chart, "A", "A", :equity), id: :cash }))
  expect codes_in(chart, :equity) == ["Z", "Q20", "Q30", "0", "A"]
  expect chart.name_of(:cash) == "A" and chart.categories.size == 37
}

test "a code has 1 to 20 characters and a name 1 to 80, and neither is shared" {
  chart = Chart.standard()
  expect chart.mistake_in(named(chart, "é".repeat(20), "𝟓".repeat(80))) is none
  expect chart.mistake_in(named(chart, each("", " "), "Till")) == "The code is blank."
  expect chart.mistake_in(named(chart, "1", "")) == "The name is blank."
  expect chart.mistake_in(named(chart, "1".repeat(21), "Till")) == "The code is over 20 characters."
  expect chart.mistake_in(named(chart, "1", "a".repeat(81))) == "The name is over 80 characters."
  expect chart.mistake_in(named(chart, " a30", "Till"))
    == "The code is the same as that of A30 Inventory."
  expect chart.mistake_in(named(chart, "1", "REVENUE "))
    == "The name is the same as that of R10 Revenue."
  expect chart.mistake_in(Category { ..named(chart, "r10", "REVENUE"), id: :revenue }) is none
}

test "a full chart can be edited, but not added to" {
  var chart = Chart.standard()
  chart.change(
    chart.categories + List.filled_by(464, i => Category {
      ..named(chart, "{i}", "Own {i}"),
      id: chart.new_id(offset: i),
    })
  )
  till = named(chart, "T", "Till")
  expect chart.mistake_in(till) == "A chart can have at most 500 categories."
  expect chart.mistake_in(Category { ..till, id: :cash }) is none
}

test "a saved chart is read back, unless it breaks a rule" {
  var chart = Chart.standard()
  chart.change(chart.categories_with(named(chart, "T", "Till")))
  saved = json.encode(chart)
  expect json.try_decode<Chart>(saved) == chart

  (whole, broken) = each(
    (`"Till"`, `"inventory"`),
    (`"code":"T"`, `"code":""`),
    (`{"own":1}`, `"cash"`),
    (`"next_id":2`, `"next_id":1`),
  )
  expect json.try_decode<Chart>(saved.replace(whole, broken)) is none
  expect json.try_decode<Chart>(`{"categories":[]}`) is none
}
