// Writes drawn accounts as a client might, in a drawn layout, with none of the page's own code.
import random { Rng }
import ../reading/layout { Balances }
import ../reading/rows { Separator }
import ../reading/signs { Convention }
import ./books { Held, digits, pick }

pub type Numbers = apart | in_name | absent
pub type LastYear = absent | before | after
type Minus = leading | trailing | parentheses

pub data Style {
  separator: Separator,
  signs: Convention,
  numbers: Numbers,
  last_year: LastYear,
  has_title: Bool,
  has_header: Bool,
  has_total: Bool,
  has_sections: Bool,
  fills_short_rows: Bool,
  has_mark_column: Bool,
  marks_both_sides: Bool,
  puts_credits_first: Bool,
  drops_zero_cents: Bool,
  minus: Minus,
  grouping: Text,
  point: Text,
  currency: Text,
  blank: Text,
  line_end: Text,
}

// Single spaces can't show an empty cell or a heading, and only allow one set of amounts with
// marks.
pub fn draw_style(edit rng: Rng) -> Style {
  separator = pick(edit rng, Separator.all)
  has_cells = separator != :space
  has_header = has_cells and rng.chance(0.7)
  (grouping, point) = pick(edit rng, [("", "."), (",", "."), ("'", "."), ("", ","), (".", ",")])
  Style {
    separator,
    signs: pick(edit rng, Convention.all[..] + [Convention.columns, :columns]),
    numbers: pick(edit rng, [Numbers.apart, :apart, :in_name, :absent]),
    last_year: if has_cells {
      pick(edit rng, [LastYear.absent, :absent, :before, :after])
    } else {
      :absent
    },
    has_title: rng.chance(0.5),
    has_header,
    has_total: rng.chance(0.5),
    has_sections: rng.chance(0.3),
    fills_short_rows: separator is not :aligned | :space and rng.chance(0.5),
    has_mark_column: has_cells and rng.chance(0.3),
    marks_both_sides: rng.chance(0.5),
    puts_credits_first: has_header and rng.chance(0.2),
    drops_zero_cents: has_cells and rng.chance(0.3),
    minus: pick(edit rng, Minus.all),
    grouping,
    point,
    currency: pick(edit rng, ["", "", "$", "€"]),
    blank: if has_cells { pick(edit rng, ["", "", "-", "0{point}00"]) } else { "0{point}00" },
    line_end: pick(edit rng, ["\n", "\r\n"]),
  }
}

fn Style.is_pair(self) -> Bool { @signs is :columns | :negative_column }

fn Style.is_marked(self) -> Bool {
  @signs is :marked_credits | :marked_debits | :reversible_marks
}

pub fn Style.amount(self, cents: Int) -> Text {
  full = "{@currency}{digits(cents, grouping: @grouping, point: @point)}"
  plain = if @drops_zero_cents { full.trim_suffix("{@point}00") } else { full[..] }
  if cents >= 0 { return plain }
  match @minus {
    :leading => "-{plain}"
    :trailing => "{plain}-"
    :parentheses => "({plain})"
  }
}

fn Style.pair(self, debit: Str, credit: Str) -> List<Text> {
  if @puts_credits_first { [credit, debit] } else { [debit, credit] }
}

fn Style.marked(self, cents: Int, mark: Str) -> List<Text> {
  if @has_mark_column { [@amount(cents), mark] } else { ["{@amount(cents)} {mark}".trim()] }
}

// The cells for one balance of an account that usually has the sign `usual`.
fn Style.cells(self, cents: Int, usual: Int) -> List<Text> {
  match @signs {
    :columns | :negative_column if cents >= 0 => @pair(@amount(cents), @blank)
    :columns => @pair(@blank, @amount(-cents))
    :negative_column => @pair(@blank, @amount(cents))
    :marked_credits if cents < 0 => @marked(-cents, "Cr")
    :marked_credits => @marked(cents, if @marks_both_sides { "Dr" } else { "" })
    :marked_debits => @marked(cents.abs(), if cents < 0 { "" } else { "Dr" })
    :reversible_marks => @marked(cents * usual, if usual > 0 { "Dr" } else { "Cr" })
    :negative_credits => [@amount(cents)]
    :negative_debits => [@amount(-cents)]
    :natural => [@amount(cents * usual)]
  }
}

// What a balance adds to a running sum of the sheet, before anyone has said what its signs mean.
pub fn Style.face_value(self, held: Held) -> Int {
  match @signs {
    :columns | :marked_credits | :reversible_marks | :negative_credits => held.cents
    :negative_column | :marked_debits => held.cents.abs()
    :negative_debits => -held.cents
    :natural => held.cents * held.kind.sign
  }
}

fn Style.total(self, balances: [Int]) -> List<Text> {
  (debits, credits) = (balances.sum(it => max(it, 0)), balances.sum(it => max(-it, 0)))
  if not @is_pair() { return @cells(debits - credits, 1) }
  @pair(@amount(debits), @amount(if @signs == :columns { credits } else { -credits }))
}

fn Style.headings(self, year: Str) -> List<Text> {
  dated = if @last_year == :absent { "" } else { " {year}" }
  if @is_pair() { return @pair("Debit{dated}", "Credit{dated}") }
  if @is_marked() and @has_mark_column { ["Balance{dated}", "Dr/Cr"] } else { ["Balance{dated}"] }
}

fn Style.row(self, number: Str, name: Str, now: [Text], before: [Text]) -> List<Text> {
  labels: List<Text> = match @numbers {
    :apart => [number, name]
    :in_name => ["{number} {name}".trim()]
    :absent => [name]
  }

  match @last_year {
    :absent => labels + now
    :before => labels + before + now
    :after => labels + now + before
  }
}

// `lines` has each account's line number, and `columns` this year's columns, with the debits first.
pub data Written { text: Text, lines: List<Int>, columns: List<Int>, headings: List<Text> }

pub fn Written.balances(self) -> Balances {
  columns = @columns.map(column => Size(column))
  if columns is [debit, credit] { :pair(debit, credit) } else { :column(columns[0]) }
}

// With `error`, that's shown in place of each of this year's amounts.
pub fn write(accounts: [Held], style: Style, error: Str? = none) -> Written {
  headings = style.row(
    if style.numbers == :apart { "No" } else { "" },
    "Account",
    style.headings("2026"),
    style.headings("2025"),
  )

  var rows = List<List<Text>>(), lines = List<Int>()
  if style.has_title {
    rows.extend([["Acme Ltd"], ["Trial balance as at 31 March 2026"], []])
  }

  if style.has_header { rows.push(headings) }
  for i, held in accounts {
    kind = held.kind
    if style.has_sections and i % 4 == 0 { rows.extend([[], ["More accounts"]]) }
    (now, before) = (style.cells(held.cents, kind.sign), style.cells(held.last_year, kind.sign))
    rows.push(style.row("{kind.number}", kind.name, broken(now, error), before))
    lines.push(rows.size)
  }

  if style.has_total {
    (now, before) = (accounts.map(held => held.cents), accounts.map(held => held.last_year))
    rows.push(style.row("", "Total", broken(style.total(now), error), style.total(before)))
  }

  if style.fills_short_rows {
    for edit row in rows { row.grow_by(headings.size - row.size, "") }
  }

  width = style.headings("").size
  at = headings.size - if style.last_year == :after { 2 * width } else { width }
  columns: List<Int> = match (style.is_pair(), style.puts_credits_first) {
    (false, _) => [at]
    (true, false) => [at, at + 1]
    (true, true) => [at + 1, at]
  }

  Written { text: lay_out(rows, style), lines, columns, headings }
}

fn broken(cells: [Text], error: Str?) -> List<Text> {
  cells.map(cell => if error is some(shown) and cell.bytes.any(it => it.is_digit()) {
    Text(shown)
  } else {
    copy cell
  })
}

pub fn lay_out(rows: [List<Text>], style: Style) -> Text {
  rows.map(row => joined(row, rows, style)).join(style.line_end)
}

fn joined(row: [Text], rows: [List<Text>], style: Style) -> Text {
  match style.separator {
    :tab => row.join("\t")
    :semicolon => row.join(";")
    :bar => row.join(" | ")
    :space => row.join(" ").trim()
    :comma => row.map(quoted).join(",")
    :aligned =>
      aligned(row, rows.filter(it => it.size > 1), if style.numbers == :apart { 2 } else { 1 })
  }
}

fn quoted(cell: Text) -> Text {
  if cell.has(',') or cell.has('"') { "\"{cell.replace("\"", "\"\"")}\"" } else { cell }
}

// The first `labels` cells are set to the left, and the amounts to the right.
fn aligned(row: [Text], table: [List<Text>], labels: Int) -> Text {
  if row.size <= 1 { return row.join("") }
  cells = List.filled_by(row.size, column => {
    width = table.map(other => other[column].char_count()).max() else 0
    gap = " ".repeat(width - row[column].char_count())
    if column < labels { "{row[column]}{gap}" } else { "{gap}{row[column]}" }
  })

  cells.join("   ")
}
