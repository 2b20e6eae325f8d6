// Sheets that the page may not be able to read. It may ask about those, but mustn't misread them.
import random { Rng }
import ../reading/choice { on_offer }
import ../reading/helpers { choice_of, pasted, sheet_of }
import ../reading/layout { Balances }
import ../reading/rows { Separator }
import ../reading/signs { Convention }
import ./books { Held, digits, draw_accounts, pick }
import ./sheets { LastYear, Numbers, Style, Written, draw_style, lay_out, write }

// A line's cells, and the balances in cents that are really on it.
data TrueLine { cells: List<Text>, balances: List<Int> = [] }

// `on_line` has the balances on each line of the text, from the first line down.
data Truth { text: Text, on_line: List<List<Int>> }

fn Truth.laid_out(lines: [TrueLine], style: Style) -> Truth {
  Truth {
    text: lay_out(lines.map(line => copy line.cells), style),
    on_line: lines.map(line => copy line.balances),
  }
}

// No cell is put in quotes, even if it has a comma.
fn Truth.joined_by_commas(lines: [TrueLine]) -> Truth {
  Truth {
    text: lines.map(line => line.cells.join(",")).join("\n"),
    on_line: lines.map(line => copy line.balances),
  }
}

fn Truth.of(accounts: [Held], written: Written) -> Truth {
  var on_line = List.filled(written.text.lines().size, List<Int>())
  for i, line in written.lines { on_line[line - 1].push(accounts[i].cents) }
  Truth { text: written.text, on_line }
}

// `columns` is the answer, should the page ask which to use.
fn expect_right_or_doubted(truth: Truth, signs: Convention, columns: Balances) {
  var intake = pasted("")
  intake.set_text(truth.text)
  if choice_of(intake) == :open {
    // If the right columns aren't on offer, the question stays open, and nothing can be exported.
    offered = on_offer(sheet_of(intake), intake.source.layout()).map(column => column.id.index)
    if not columns.columns().all(column => offered.has(column)) { return }
    intake.choose(columns)
  }

  for line in sheet_of(intake).lines {
    if line.reading is :doubtful(_) { continue }
    found: List<Int> = match line.reading {
      :account(entry) => [signs.balance(entry, none).units]
      else => []
    }

    expect found.filter(cents => cents != 0)
      == truth.on_line[line.row.line - 1].filter(cents => cents != 0)
  }
}

// The page can't know a side that only the kind of account gives, so that convention is left out.
fn draw_signed_style(edit rng: Rng) -> Style {
  style = draw_style(edit rng)
  Style { ..style, signs: if style.signs == :natural { :negative_credits } else { style.signs } }
}

const with_cells = Separator.all.filter(separator => separator != :space)

test "accounts that are side by side are read apart, or doubted" (seed: u32) {
  var rng = random.new(seed)
  accounts = draw_accounts(edit rng)
  style = Style { ..draw_style(edit rng), separator: pick(edit rng, with_cells), numbers: :absent }
  names_first = rng.chance(0.7)
  sides = [accounts.filter(held => held.cents > 0), accounts.filter(held => held.cents < 0)]
  if sides.any(side => side.is_empty()) { return }

  headings: List<Text> = if names_first {
    ["Account", "Debit", "Account", "Credit"]
  } else {
    ["Debit", "Account", "Credit", "Account"]
  }

  var lines: List<TrueLine> = [TrueLine { cells: headings }]
  for i in 0..max(sides[0].size, sides[1].size) {
    cells = sides.flat_map(side => {
      held = side.get(i) else return List.filled(2, Text(""))
      half: List<Text> = [held.kind.name, style.amount(held.cents.abs())]
      if names_first { half } else { half.reversed() }
    })

    lines.push(TrueLine { cells, balances: sides.filter_map(side => side.get(i)?.cents) })
  }

  columns: Balances = if names_first { :pair(1, 3) } else { :pair(0, 2) }
  expect_right_or_doubted(Truth.laid_out(lines, style), :columns, columns)
}

test "whatever single spaces leave unclear is doubted" (seed: u32) {
  var rng = random.new(seed)
  accounts = draw_accounts(edit rng)
  style = Style {
    ..draw_signed_style(edit rng),
    separator: :space,
    has_header: false,
    has_mark_column: false,
    puts_credits_first: false,
    numbers: pick(edit rng, [Numbers.in_name, :absent]),
    fills_short_rows: false,
    blank: pick(edit rng, ["-", "0"]),
  }

  written = write(accounts, style)
  expect_right_or_doubted(Truth.of(accounts, written), style.signs, written.balances())
}

const odd_names: List<Text> = [
  "Closing balance", "Ledger balance", "Balance", "Credit account", "Debit balance",
  "Van loan 2024", "Tax for 2025", "Rent",
]

test "an account isn't lost for its name, for where it is, or for a space before its amount" (
  seed: u32,
) {
  var rng = random.new(seed)
  style = Style { ..draw_style(edit rng), separator: pick(edit rng, with_cells) }
  var lines = (draw_accounts(edit rng) + draw_accounts(edit rng)).map(held => TrueLine {
    cells: ["{held.kind.number}", held.kind.name, style.amount(held.cents)],
    balances: [held.cents],
  })

  if style.has_header {
    lines.insert(0, TrueLine { cells: ["No", "Account", "Balance"] })
  }

  // Bare digits after a space may be part of a name, so that slip is only made with cents.
  name = pick(edit rng, odd_names)
  is_uncut = rng.chance(0.5)
  cents = if is_uncut { rng.between(1, 99_999) * 100 + 50 } else { rng.between(1990, 2030) * 100 }
  cells: List<Text> = if is_uncut {
    ["3900", "{name} {style.amount(cents)}", ""]
  } else {
    ["3900", name, "{cents / 100}"]
  }

  at = pick(edit rng, [0, 1, lines.size])
  lines.insert(at, TrueLine { cells, balances: [cents] })
  has_numbers = style.numbers == :apart
  if not has_numbers {
    for edit line in lines { _ = line.cells.remove(0) }
  }

  column: Size = if has_numbers { 2 } else { 1 }
  expect_right_or_doubted(Truth.laid_out(lines, style), :negative_credits, :column(column))
}

test "no line that's shown as a heading is counted, whatever is beside its years" (seed: u32) {
  var rng = random.new(seed)
  style = Style { ..draw_style(edit rng), separator: pick(edit rng, with_cells) }
  year = rng.between(1991, 2099)
  label = pick(edit rng, ["", "Item", "Acme Sales Ltd", "Cash basis", "Account", "Closing balance"])
  years: List<Text> = if rng.chance(0.5) {
    ["{year}", "{year - 1}"]
  } else {
    ["{year - 1}", "{year}"]
  }

  accounts = draw_accounts(edit rng).map(held => TrueLine {
    cells: [held.kind.name, style.amount(held.cents), style.amount(held.last_year)],
    balances: [held.cents],
  })

  lines = [TrueLine { cells: [Text(label)] + years }] + accounts
  expect_right_or_doubted(Truth.laid_out(lines, style), :negative_credits, :column(1))
}

test "amounts that come before the names, with no headings, are read as amounts" (seed: u32) {
  var rng = random.new(seed)
  accounts = draw_accounts(edit rng)
  style = Style { ..draw_style(edit rng), separator: pick(edit rng, [Separator.tab, :comma, :bar]) }
  is_pair = rng.chance(0.5)

  // The first column's amounts have to differ in length, or they could be numbers such as 4000.10.
  balances =
    accounts.map(held => if is_pair { held.cents } else { held.cents.abs() }) + [5_00, 95_00]
  lines = balances.map(cents => {
    first = if cents >= 0 { digits(cents) } else { "" }
    second = if cents < 0 { digits(cents) } else if is_pair { "" } else { "7.00" }
    TrueLine { cells: [first, second, "Sundries"], balances: [cents] }
  })

  (signs, columns): (Convention, Balances) = if is_pair {
    (:columns, :pair(0, 1))
  } else {
    (:negative_credits, :column(0))
  }

  expect_right_or_doubted(Truth.laid_out(lines, style), signs, columns)
}

test "an amount whose commas aren't quoted is read whole, or doubted" (seed: u32) {
  var rng = random.new(seed)
  accounts = draw_accounts(edit rng)
  careless = rng.below(accounts.size)
  var lines: List<TrueLine> = [TrueLine { cells: ["Account", "Debit", "Credit"] }]
  for i, held in accounts {
    amount = digits(held.cents, grouping: if i == careless { "," } else { "" })
    amounts = if held.cents < 0 { ",{amount}" } else { "{amount}{pick(edit rng, ["", ","])}" }
    lines.push(TrueLine { cells: ["Sundries", amounts], balances: [held.cents] })
  }

  expect_right_or_doubted(Truth.joined_by_commas(lines), :columns, :pair(1, 2))
}

test "if this year's formulas are broken, the page asks, and none is read as an amount" (
  seed: u32,
) {
  var rng = random.new(seed)
  accounts = draw_accounts(edit rng)
  style = Style { ..draw_style(edit rng), last_year: pick(edit rng, [LastYear.before, :after]) }
  error = pick(edit rng, ["#REF!", "#VALUE!", "#N/A", "#NAME?", "#DIV/0!"])
  written = write(accounts, style, error: error)
  var intake = pasted(written.text)

  // Single spaces may not show the columns at all, and then every line has to be doubted.
  if style.separator != :space {
    expect choice_of(intake) == :open
    intake.choose(written.balances())
    expect choice_of(intake) is :made(_)
  } else if choice_of(intake) == :open {
    return
  }

  for line in sheet_of(intake).lines.filter(line => written.lines.has(line.row.line)) {
    expect line.reading is :doubtful(doubt)
      and (style.separator == :space or doubt == :unreadable(error))
  }
}

test "an amount whose commas aren't quoted is read whole or doubted, whatever columns follow it" (
  seed: u32,
) {
  var rng = random.new(seed)
  is_pair = rng.chance(0.5)
  has_last_year = rng.chance(0.3)
  (grouping, point) = pick(edit rng, [(",", "."), (",", "."), ("", ","), (".", ",")])
  after = if has_last_year { "Last year,Notes" } else { pick(edit rng, ["Notes", "Notes,By"]) }
  heading = if is_pair { "Debit,Credit" } else { "Balance" }
  var lines: List<TrueLine> = [TrueLine { cells: ["Account", heading, after] }]

  accounts = draw_accounts(edit rng) + draw_accounts(edit rng)
  careless = rng.below(accounts.size)
  for i, held in accounts {
    minus = if held.cents < 0 and not is_pair { "-" } else { "" }
    var amount = "{minus}{digits(held.cents, grouping: grouping, point: point)}"
    before = if is_pair and held.cents < 0 { "," } else { "" }
    is_last = not is_pair or held.cents < 0

    // Before a column of amounts, 1,200 with no cents can't be told from two amounts.
    is_before_amounts = has_last_year or not is_last
    if not is_before_amounts and rng.chance(0.5) { amount = amount.trim_suffix("{point}00") }
    rest = "{if is_last { "" } else { "," }}{if has_last_year { ",{i}" } else { "" }},see note {i}"
    written = if i == careless { "{before}{amount}" } else { "{before}\"{amount}\"{rest}" }
    lines.push(TrueLine { cells: ["Sundries", written], balances: [held.cents] })
  }

  (signs, columns): (Convention, Balances) = if is_pair {
    (:columns, :pair(1, 2))
  } else {
    (:negative_credits, :column(1))
  }

  expect_right_or_doubted(Truth.joined_by_commas(lines), signs, columns)
}

const heading_words: List<Text> = [
  "Opening balance",
  "Ledger account",
  "Balance",
  "Account",
  "Description",
  "Closing balance 2025",
]

test "below the headings, an account isn't lost for sounding like more of them" (seed: u32) {
  var rng = random.new(seed)
  style = Style { ..draw_style(edit rng), separator: pick(edit rng, [Separator.tab, :comma, :bar]) }
  are_known = rng.chance(0.7)
  headings: List<Text> = if are_known {
    ["Account", "Memo", "Balance", "Prior"]
  } else {
    ["Item", "Memo", "Now", "Then"]
  }

  accounts = (draw_accounts(edit rng) + draw_accounts(edit rng)).map(held => TrueLine {
    cells: [held.kind.name, "Agreed", style.amount(held.cents), style.amount(held.last_year)],
    balances: [held.cents],
  })

  var lines = [TrueLine { cells: headings }] + accounts

  // Under words that the page doesn't know, a line that's just "Account" is the real headings.
  names = heading_words.filter(it => are_known or it is not "Account" | "Description")
  for _ in 0..rng.between(1, 3) {
    units = rng.between(1991, 2030)
    at = pick(edit rng, [1, 1, 2, 3, lines.size])
    cells: List<Text> = [
      pick(edit rng, names + ["Petty cash", "Till 2"]),
      pick(edit rng, names + [""]),
      "{units}",
      pick(edit rng, ["", "{units - 1}", "{units}"]),
    ]

    lines.insert(at, TrueLine { cells, balances: [units * 100] })
  }

  expect_right_or_doubted(Truth.laid_out(lines, style), :negative_credits, :column(2))
}
