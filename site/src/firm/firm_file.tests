import ../books/category { Category }
import ../mapping/split { Share, Split }

// Cash has gone to Inventory, and Marketing and the firm's own Fees are missing.
fn firm() -> FirmFile {
  var chart = Chart.standard()
  fees = Category { id: chart.new_id(), code: "9", label: "Fees", section: :income, side: :credit }
  chart.change(chart.categories_with(fees))
  chart.change(chart.categories_without(:cash), answers: Map.of([fees], _ => (:cash, :inventory)))
  for id in [fees.id, :marketing] { chart.change(chart.categories_without(id)) }

  var book = RuleBook {}
  shares = [Share { category: :office, percent: 60 }, Share { category: fees.id, percent: 40 }]
  book.add(:keywords(["suspense"]), 1, Treatment {
    split: Split { shares },
    when_negative: :travel,
  })

  book.add(:range(10, 20), 4, Treatment.all_to(:marketing))
  FirmFile { chart, book }
}

expect FirmFile.read(firm().write()) == firm()

test "the standard rules, and any keyword that can be typed, make a file that opens" (typed: Text) {
  var book = RuleBook.standard()
  if not plain_words(typed).is_empty() {
    book.add(:keywords([plain_words(typed)]), 1, Treatment.all_to(:cash))
  }

  file = FirmFile { chart: Chart.standard(), book }
  expect FirmFile.read(file.write()) == file
}

test "a missing category of the firm's own isn't in the file unless its rules name it" {
  expect firm().write().contains("Fees")
  expect not FirmFile { ..firm(), book: RuleBook {} }.write().contains("Fees")
}

test "a file that's cut off anywhere is refused" {
  text = firm().write().trim()
  for size in 0..text.size by 7 { expect FirmFile.read(text.first_bytes(size)) is none }
}

test "a file that breaks a rule of charts or mappings is refused" {
  text = json.encode(firm())
  expect FirmFile.read(text) is not none

  (whole, broken) = each(
    (`"A20"`, `"a30"`),
    (`"Inventory"`, `" "`),
    (`"Fees"`, `""`),
    (`"Inventory"`, `"Two\nlines"`),
    (`"assets"`, `"goods"`),
    (`"id":"prepaid"`, `"id":"inventory"`),
    (`["cash","inventory"]`, `["cash",{"own":7}]`),
    (`["cash","inventory"]`, ""),
    (`["cash","inventory"]`, `["cash","inventory"],["travel","inventory"]`),
    (`"next_id":2`, `"next_id":1`),
    (`"next_id":2`, `"next_id":4294967295`),
    (`"next_id":3`, `"next_id":2`),
    (`"next_id":3`, `"next_id":9223372036854775807`),
    (`"id":2`, `"id":1`),
    (`"rank":4`, `"rank":6`),
    (`[10,20]`, `[20,10]`),
    (`["suspense"]`, `[]`),
    (`["suspense"]`, `[""]`),
    (`["suspense"]`, `["Suspense!"]`),
    (`"percent":60`, `"percent":59`),
    (`"category":"office"`, `"category":{"own":1}`),
    (`"category":"office"`, `"category":"cash"`),
    (`"when_negative":"travel"`, `"when_negative":{"own":2}`),
    (`"when_negative"`, `"when_negativ"`),
  )
  expect text.contains(whole) and FirmFile.read(text.replace(whole, broken)) is none
}
