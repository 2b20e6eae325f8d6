// Maps a drawn client by drawn rules, and reads the exported files back against what was drawn.
import csv
import random { Rng }
import ../books/category { Category, standard_categories }
import ../intake { Intake }
import ../mapping/rules { Treatment }
import ../reading/helpers { sheet_of }
import ./accountant { Client }
import ./books { digits }
import ./mappings { Piece, draw_rules, draw_treatment, pieces, winner }

// How one account has to be mapped. `rule` is none if that's by hand.
pub data Mapping { treatment: Treatment, rule: Int?, waited: Bool }

// Gives the intake its rules, and draws a decision for each account that they should leave waiting,
// and for a few others.
pub fn draw_mappings(edit rng: Rng, edit intake: Intake, client: Client) -> List<Mapping> {
  intake.book.rules = draw_rules(edit rng)
  intake.checks_numbers = rng.chance(0.7)

  var mappings = List<Mapping>()
  for held in client.accounts {
    number: Int? = if client.style.numbers == :absent { none } else { held.kind.number }
    won = winner(
      intake.book.rules, held.kind.words, number, held.cents, intake.checks_numbers,
      standard_categories,
    )
    mappings.push(
      if won is some(rule) and rng.chance(0.9) {
        Mapping { treatment: rule.treatment, rule: rule.id, waited: false }
      } else {
        Mapping { treatment: draw_treatment(edit rng), rule: none, waited: won is none }
      }
    )
  }

  mappings
}

pub fn decide_by_hand(edit intake: Intake, mappings: [Mapping]) {
  for i, entry in sheet_of(intake).entries() {
    if mappings[i].rule is none { intake.map_by_hand([entry.id], mappings[i].treatment) }
  }
}

data Step { piece: Piece, line: Int, title: Text, balance: Int, why: Text }
data Sum { category: Category, cents: Int, steps: List<Step> }

// All that the files have to say.
pub type Expected { balances: List<Int>, sums: List<Sum>, remarks: List<Text>, pasted: List<Text> }

pub fn Expected.new(
  client: Client,
  mappings: [Mapping],
  left_out: [Int],
  listed: [Category] = standard_categories,
) -> Expected {
  var steps = List<Step>()
  for i, held in client.accounts {
    who = if mappings[i].rule is some(id) { "Rule {id}" } else { "By hand" }
    for piece in pieces(mappings[i].treatment, held.cents, listed) {
      note = if piece.is_moved { " moved" } else if piece.is_odd { " odd" } else { "" }
      (line, title) = (client.written.lines[i], client.title(held))
      steps.push(Step { piece, line, title, balance: held.cents, why: "{who}{note}" })
    }
  }

  var sums = List<Sum>()
  for category in listed {
    own = steps.filter(step => step.piece.category == category.id)
    if not own.is_empty() {
      sums.push(Sum { category, cents: own.sum(it => it.piece.cents), steps: own })
    }
  }

  pasted = client.written.text.lines().map(line => Text(line))
  remarks = remarks_on(client, sums)
    + left_out.map(line => "Line {line} was left out by hand: {squeezed(pasted[line - 1])}")
  Expected { balances: client.accounts.map(held => held.cents), sums, remarks, pasted }
}

fn remarks_on(client: Client, sums: [Sum]) -> List<Text> {
  gap = client.accounts.sum(held => held.cents)
  larger = if gap > 0 { "debits exceed credits" } else { "credits exceed debits" }
  var remarks: List<Text> = [
    if gap == 0 {
      "In balance: debits equal credits"
    } else {
      "Out of balance: {larger} by {grouped(gap)}"
    },
  ]

  if client.style.last_year != :absent {
    names = client.written.columns.map(column => {
      heading: Str = if client.style.has_header {
        client.written.headings[column]
      } else {
        "with no heading"
      }

      "column {column + 1}, {heading}"
    })

    remarks.push("The balances were read from {names.join(", and ")}")
  }

  netted = client.accounts.sum(held => max(held.cents, 0)) - sums.sum(sum => max(sum.cents, 0))
  if netted != 0 {
    remarks.push(
      "Each total is {grouped(netted)} below the client's, because debits and credits in one category are netted"
    )
  }

  remarks
}

fn Expected.totals(self) -> (Int, Int) {
  (@sums.sum(sum => max(sum.cents, 0)), @sums.sum(sum => max(-sum.cents, 0)))
}

fn squeezed(text: Str) -> Text { text.words().list().join(" ") }

fn grouped(cents: Int) -> Text { digits(cents, grouping: ",") }

fn marked(cents: Int) -> Text {
  if cents == 0 { "0.00" } else { "{grouped(cents)} {if cents < 0 { "Cr" } else { "Dr" }}" }
}

// A debit's cell and a credit's, with a bar between them.
fn sided(cents: Int, grouping: Str = "") -> Text {
  amount = digits(cents, grouping: grouping)
  if cents < 0 { "|{amount}" } else { "{amount}|" }
}

fn percent(piece: Piece) -> Text { "{digits(piece.weight).without_trailing_zeros()}%" }

// Cuts a reason down to who decided, and whether the balance moved or got an odd cent.
fn gist(why: Str) -> Text {
  note = if why.ends_with("because it's negative") {
    " moved"
  } else if why.ends_with("odd cent") {
    " odd"
  } else {
    ""
  }

  "{why.cut(':').0.cut(',').0}{note}"
}

// A quoted line gets an apostrophe wherever a spreadsheet could see a formula in it.
fn cells_in(file: Str, separator: csv.Separator) -> List<List<Text>> {
  csv.rows(file, separator).map(row => row.map(cell => Text(csv.unescape_formula(cell))))
}

fn Sum.row(self, amounts: Str) -> Text {
  source =
    "{if @steps.size == 1 { "line" } else { "lines" }} {@steps.map(it => "{it.line}").join(", ")}"
  "{@category.code}|{@category.label}|{@category.section.label}|{amounts}|{source}"
}

pub fn Expected.check_balances(self, file: Str, separator: csv.Separator = ',') {
  var rows: List<Text> = ["Code|Category|Section|Debit|Credit|Source"]
  for sum in @sums { rows.push(sum.row(sided(sum.cents))) }

  (debits, credits) = @totals()
  rows.push("|Total||{digits(debits)}|{digits(credits)}|")
  expect cells_in(file, separator).map(row => row.join("|"))
    == rows + @remarks.map(it => "|{it}||||")
}

// A size in cents, to the nearest unit. A half goes up.
fn nearest_unit(size: Int) -> Int {
  size / 100 + (if size % 100 >= 50 { 1 } else { 0 })
}

pub fn Expected.check_whole_units(self, file: Str, separator: csv.Separator = ',') {
  var rows: List<Text> = ["Code|Category|Section|Debit|Credit|Source"], debits = 0, credits = 0
  for sum in @sums {
    units = nearest_unit(sum.cents.abs())
    if sum.cents < 0 { credits += units } else { debits += units }
    rows.push(sum.row(if sum.cents < 0 { "|{units}" } else { "{units}|" }))
  }

  rows.push("|Total||{debits}|{credits}|")
  others = @remarks[1..].map(it => it.replace("Each total is", "Before rounding, each total is"))
  remarks = @verdicts_on(debits - credits) + others + ["Rounded to whole units"]
  expect cells_in(file, separator).map(row => row.join("|"))
    == rows + remarks.map(it => "|{it}||||")
}

// `gap` is the rounded debits less the rounded credits.
fn Expected.verdicts_on(self, gap: Int) -> List<Text> {
  larger = if gap > 0 { "debits exceed credits" } else { "credits exceed debits" }
  out = "Out of balance: {larger} by {gap.abs().with_commas()}"
  match (@balances.sum(), gap) {
    (0, 0) => ["In balance: debits equal credits"]
    (0, _) => [out, "In balance: debits equal credits before rounding"]
    (_, 0) => ["{@remarks[0]} before rounding, though the rounded totals are equal"]
    (cents, _) if cents == gap * 100 => [out]
    else => [out, "{@remarks[0]} before rounding"]
  }
}

pub fn Expected.check_trail(self, file: Str) {
  var rows: List<Text> = ["Code|Category|Debit|Credit|Line|Account|Share|Why|As pasted"]
  for sum in @sums {
    for step in sum.steps {
      figure = "{sum.category.code}|{sum.category.label}|{sided(step.piece.cents)}"
      rows.push(
        "{figure}|{step.line}|{step.title}|{percent(step.piece)}|{step.why}|{@pasted[step.line - 1]}"
      )
    }
  }

  found = cells_in(file, ',').map(row => (row[..7] + [gist(row[7]), row[8]]).join("|"))
  expect found == rows + @remarks.map(it => "|{it}|||||||")
}

pub fn Expected.check_workpaper(self, page: Str) {
  [balances, trail, lines] = page.split_text("<table>")[1..].map(table => rows_in(table))
    else panic("a workpaper has three tables")

  (debits, credits) = @totals()
  expect balances[1..].map(row => row.join("|"))
    == @sums.map(it => "{it.category.code}|{it.category.label}|{sided(it.cents, grouping: ",")}")
      + ["Total|{grouped(debits)}|{grouped(credits)}"]

  var rows = List<Text>()
  for sum in @sums {
    rows.push("{sum.category.code} {sum.category.label}|{marked(sum.cents)}")
    for step in sum.steps {
      share = "{percent(step.piece)} of {marked(step.balance)}|{marked(step.piece.cents)}"
      rows.push("Line {step.line}|{step.title}|{step.why}|{share}")
      expect lines.has(["{step.line}", copy @pasted[step.line - 1], "Account"])
      expect page.contains("href=\"#line-{step.line}\">Line&nbsp;{step.line}<")
      expect page.contains("id=\"line-{step.line}\"><td class=\"amount\">{step.line}<")
    }
  }

  expect trail.map(
    row => (if row.size > 2 { row[..2] + [gist(row[2])] + row[3..] } else { row }).join("|")
  ) == rows
  @check_preamble(page.cut_text("<h2>").0)
}

fn Expected.check_preamble(self, html: Str) {
  expect html.cut_text("</div>").0.split_text("<p>")[1..].map(it => plain(it)) == @remarks
  expect html.contains("<div class=\"{if @balances.sum() == 0 { "even" } else { "uneven" }}\">")

  (debits, credits) = (@balances.sum(it => max(it, 0)), @balances.sum(it => max(-it, 0)))
  expect html.contains("come to {grouped(debits)},\nand the credits to {grouped(credits)}.")
}

fn rows_in(table: Str) -> List<List<Text>> {
  table.split_text("<tr")[1..].map(row => {
    row.cut_text("</tr>").0.split_text("<t")[1..].map(cell => plain("<{cell.cut_text("</t").0}"))
  })
}

const entities: List<(Text, Text)> = [
  ("&lt;", "<"), ("&gt;", ">"), ("&quot;", "\""), ("&#39;", "'"), ("&nbsp;", " "), ("&amp;", "&"),
]

// The text of some HTML, without its tags.
fn plain(html: Str) -> Text {
  parts = html.split('<').list()
  var text = parts[0] + parts[1..].map(part => Text(part.cut('>').1 else "")).join("")
  for (entity, sign) in entities { text = text.replace(entity, sign) }
  text
}
