import ../books/category { standard_categories }

fn read(text: Str) -> List<Text> {
  read_table(text, Chart.standard())
    .map(it => "{it.code}|{it.label}|{it.section.name}|{it.side.name}")
}

fn problems_in(text: Str) -> List<Text> {
  _ = read(text) catch bad { return bad.problems.map(it => "{it.line}: {it.reason}") }
  []
}

const header = "Code,Category,Section,Side"

test "a table has commas or tabs and any case, and a blank side goes by the section" {
  text = """

     CODE,category,Section,side,
    0400,Turnover,INCOME,
    ,,,
      0100 , Bank ,assets

    2,Loans,Liabilities,
    3,Capital,Equity,
    4,Drawings,Equity,DEBIT
    5,Rent,Expenses,
    6,Rebates,Expenses,credit
    """
  expect read(
    each("", "\u{feff}")
      + text.replace(",", each(",", "\t")).replace("\n", each("\n", "\r\n", "\r"))
  )
    == [
      "0400|Turnover|income|credit",
      "0100|Bank|assets|debit",
      "2|Loans|liabilities|credit",
      "3|Capital|equity|credit",
      "4|Drawings|equity|debit",
      "5|Rent|expenses|debit",
      "6|Rebates|expenses|credit",
    ]
}

test "cells that a spreadsheet copies keep their commas and quotes" {
  name = each(`Plant, "net" <b>`, `"Net" plant`, `Pipes 3"`)
  expect read("Code\tCategory\tSection\tSide\n1\t{name}\tAssets\t") == ["1|{name}|assets|debit"]
}

test "a bad table is refused with a reason for each bad line" {
  expect problems_in(
    "{header}\na1,Bank,Assets,\nA1,Till,Assets,\n40,Fees,Revenue,\n50,,Expenses,\n60,Rent,Expenses,Left"
  )
    == [
      "3: The code is the same as that of line 2.",
      "4: The section has to be Assets, Liabilities, Equity, Income or Expenses.",
      "5: The name is blank.",
      "6: The side has to be Debit, Credit or blank.",
    ]
  expect problems_in("\n{header}\n\n1,\"Bank,Assets,\n2,Till,Assets,Debit,x\n3, TILL,Assets,") == [
    "4: It can't be cut into cells: a quote isn't closed.",
    "5: It has 5 cells. A name with a comma in it needs quotes.",
    "6: The name is the same as that of line 5.",
  ]
}

test "a table needs its headings" {
  expect problems_in(
    each("", "1,Bank,Assets,", "Code,Category,Section\n1,Bank,Assets", "Category,Code,Section,Side")
  ) == ["1: The headings have to be Code, Category, Section, Side."]
}

fn table_of(count: Size) -> Text {
  "{header}\n{List.filled_by(count, i => "{i},Own {i},Assets,").join("\n")}"
}

test "a table has 1 to 500 categories" {
  expect read(table_of(1)).size == 1 and read(table_of(500)).size == 500
  expect problems_in(table_of(0)) == ["1: There are no categories below the headings."]
  expect problems_in(table_of(each(501, 5000))) == ["502: A chart can have at most 500 categories."]
}

const pieces: List<Text> = [
  "a", "0", " ", ",", "\t", "\"", "'", "=", "+", "-", "@", ";", "é", "<b>",
]

type Piece = Int where 0 <= it < 14

test "any chart that's downloaded is read back as it was" (
  code: List<Piece>,
  name: List<Piece>,
  other: Text,
) {
  (typed_code, typed_name) =
    (code.map(it => pieces[it]).join(""), name.map(it => pieces[it]).join(""))
  var chart = Chart.standard()
  category = Category {
    ..standard_categories[6],
    code: unicode.trim(typed_code.first_bytes(19) + "1"),
    label: unicode.trim(each(typed_name, other)),
  }

  if chart.mistake_in(category) is none { chart.change(chart.categories_with(category)) }

  read_back = read_table(write_table(chart), chart)
  expect read_back.map(it => Category { ..it, id: :cash })
    == chart.categories.map(it => Category { ..it, id: :cash })
  expect read_back.all(it => not chart.has(it.id))
}
