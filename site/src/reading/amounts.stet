// Reading an amount as a client wrote it, such as "$(1,234.50)" or "1.234,50 Cr".
import json { Json }
import unicode
import ../books/money { Money, Side }

pub table DecimalMark | mark: Str | grouping: Str | example: Str {
  point               | "."       | ","           | "1,234.56"
  comma               | ","       | "."           | "1.234,56"
}

pub DecimalMark is Json

// `amount` is negative if it has a minus or parentheses. What that means is decided later.
pub data Written { amount: Money, mark: Side? = none }

// Amounts stay under a trillion, so that no total of a sheet can overflow.
const max_whole_digits = 12

const currencies: List<Text> = [
  "us$", "c$", "$", "€", "£", "¥", "₹", "usd", "eur", "gbp", "cad", "aud", "chf",
]

const odd_spaces: List<Text> = ["\u{a0}", "\u{202f}", "\u{2009}"]
const odd_minuses: List<Text> = ["−", "–", "—"]

// Returns none for anything doubtful. In particular, a fraction of a cent is never rounded away.
pub fn read_amount(cell: Str, decimal: DecimalMark) -> Written? {
  text = simplified(cell)
  if text == "-" { return Written { amount: 0 } }

  (unmarked, mark) = without_mark(text)
  (digits, is_negative) = without_sign(unmarked)
  amount = try read_unsigned(digits.trim(), decimal)
  Written { amount: if is_negative { -amount } else { amount }, mark }
}

pub fn is_amount(cell: Str) -> Bool {
  (cell.bytes.any(byte => byte.is_digit()) or cell.size <= 6)
    and DecimalMark.all.any(decimal => read_amount(cell, decimal) is not none)
}

// What a spreadsheet shows for a formula that's broken. It can never be read.
pub fn is_formula_error(cell: Str) -> Bool {
  cell is "#REF!" | "#VALUE!" | "#N/A" | "#NAME?" | "#DIV/0!"
}

// Columns are found by this, so that a broken one isn't passed over for another.
pub fn stands_for_amount(cell: Str) -> Bool { is_formula_error(cell) or is_amount(cell) }

pub fn has_cents(cell: Str) -> Bool {
  number = unicode.trim_where(cell, c => not c.is_digit())
  is_amount(cell) and number.size > 3 and number[number.size - 3] is '.' | ','
}

// A mark or a currency may have a cell of its own, but neither is a name.
pub fn is_wording(cell: Str) -> Bool {
  simplified(cell).chars.any(unicode.is_letter)
    and not stands_for_amount(cell)
    and read_mark(cell) is none
}

pub fn is_mark_or_currency(cell: Str) -> Bool {
  cell.chars.any(unicode.is_letter) and not stands_for_amount(cell) and not is_wording(cell)
}

pub fn read_mark(word: Str) -> Side? {
  match word.trim().trim_suffix(".").lower_ascii() {
    "d" | "dr" | "db" | "debit" => :debit
    "c" | "cr" | "credit" => :credit
    else => none
  }
}

pub fn guess_decimal(cells: [Text]) -> DecimalMark {
  if fit(cells, :comma) > fit(cells, :point) { :comma } else { :point }
}

// A mark fits better if it reads more of the cells. Failing that, the larger reading wins, since
// 1.250 is more often a thousand and more than it is an amount with three decimals.
fn fit(cells: [Text], decimal: DecimalMark) -> (Int, Money) {
  sizes = cells.filter_map(cell => read_amount(cell, decimal).map(written => written.amount.abs()))
  (sizes.size, sizes.max() else 0)
}

fn simplified(cell: Str) -> Text {
  var text = cell.lower_ascii()
  for currency in currencies { text = text.replace(currency, " ") }
  for space in odd_spaces { text = text.replace(space, " ") }
  for minus in odd_minuses { text = text.replace(minus, "-") }
  text.trim()
}

// A lone C or D only counts after the number, since C100 is more likely an account's number.
fn without_mark(text: Str) -> (Str, Side?) {
  (number, suffix) = unicode.split_suffix_where(text.trim_suffix("."), unicode.is_letter)
  if read_mark(suffix) is some(side) { return (number.trim(), side) }

  (prefix, rest) = unicode.split_prefix_where(text, unicode.is_letter)
  if prefix.size > 1 and read_mark(prefix) is some(side) {
    return (rest.trim_prefix(". ").trim(), side)
  }

  (text, none)
}

fn without_sign(text: Str) -> (Str, Bool) {
  if text.strip_prefix("(") is some(opened) and opened.strip_suffix(")") is some(inside) {
    return (inside, true)
  }

  if text.strip_prefix("-") is some(after) { return (after, true) }
  if text.strip_suffix("-") is some(before) { return (before, true) }
  (text.trim_prefix("+"), false)
}

fn read_unsigned(text: Str, decimal: DecimalMark) -> Money? {
  (grouped, after_mark) = text.cut_text(decimal.mark)
  whole = try ungrouped(grouped, decimal)
  fraction = after_mark else ""
  digits = whole + fraction
  if digits.is_empty() or not digits.bytes.all(byte => byte.is_digit()) { return none }

  cents = fraction.pad_end(2, '0')
  if whole.size > max_whole_digits or cents.bytes[2..].any(digit => digit != '0') { return none }
  Money.units(try "{whole}{cents.first_bytes(2)}".to_int())
}

// Takes out the thousands' separators. They have to be in the right places, or 12,50 would be read
// as 1,250. Groups of two are allowed before the last, as they're written in India.
fn ungrouped(text: Str, decimal: DecimalMark) -> Text? {
  spaced = text.replace(decimal.grouping, " ").replace("'", " ").replace("’", " ")
  groups = spaced.split(' ').list()
  if groups.size <= 1 { return text }

  last = groups.size - 1
  is_well_grouped = 1 <= groups[0].size <= 3
    and not groups[0].starts_with("0")
    and groups[1..last].all(group => 2 <= group.size <= 3)
    and groups[last].size == 3
  if is_well_grouped { groups.join("") } else { none }
}
