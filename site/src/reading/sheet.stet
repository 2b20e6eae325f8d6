// Deciding what each pasted line is. A line that might hold a balance is never dropped quietly.
import ../books/account { AccountId }
import ./amounts { is_wording }
import ./as_pasted { AsPasted }
import ./columns { ColumnTop, WholeColumn, column_tops, whole_columns }
import ./doubt { Doubt, LineId, Verdict }
import ./entry { Entry, Stated, read_id, read_stated, text_in }
import ./facts { Facts }
import ./grid { Grid }
import ./layout { Layout }
import ./numbers { is_account_number }
import ./rows { Row }
import ./tally { Tally, is_subtotal_of_latest, is_sum_of_latest }
import ./totals { is_called_total }

pub type Reading = account(Entry) | no_amount | total | left_out | doubtful(Doubt)

pub table describe(reading: Reading) -> Str {
  :account(_)  => "Account"
  :no_amount   => "Heading, or no balance"
  :total       => "Total, which adds up"
  :left_out    => "Left out by hand"
  :doubtful(_) => "Needs a look"
}

pub data Line { id: LineId, row: Row, reading: Reading }

// `uncovered_subtotals` has the lines that only add up because others were left out.
pub data Sheet {
  column_tops: List<ColumnTop>,
  whole_columns: List<WholeColumn>,
  names_are_numbered: Bool,
  lines: List<Line>,
  uncovered_subtotals: List<LineId>,
}

pub fn Sheet.entries(self) -> List<Entry> {
  claim result.size == @lines.count(line => line.reading is :account(_))
  claim every line in @lines {
    if line.reading is :account(entry) { result.has(entry) }
  }

  @lines.filter_map(line => if line.reading is :account(entry) { some(entry) } else { none })
}

pub fn Sheet.doubtful_lines(self) -> List<Line> {
  @lines.filter(line => line.reading is :doubtful(_))
}

// A line is only left out by hand, and an account has the amounts that are on its own line.
spec fn is_faithful(reading: Reading, row: Row, layout: Layout, verdict: Verdict?) -> Bool {
  (reading is :left_out) == (verdict == :leave_out)
    and if reading is :account(entry) {
      entry.line == row.line
        and read_stated(row, layout) returns some(stated)
        and stated == entry.stated
    }
}

// A line with an amount is only taken for a heading if it's the header again, or comes before it.
spec fn may_be_skipped(row: Row, layout: Layout, header: Row?) -> Bool {
  (header is some(found) and (row.cells == found.cells or row.line < found.line))
    or read_stated(row, layout) returns none
}

// The line is called a total, or has no words in any column.
spec fn may_be_total(row: Row, id: AccountId) -> Bool {
  is_called_total(id.title())
    or row.cells.any(cell => is_called_total(cell))
    or not row.cells.any(cell => is_wording(cell))
}

spec fn accounts_in(lines: [Line]) -> [Entry] {
  lines.filter_map(line => if line.reading is :account(entry) { some(entry) } else { none })
}

spec fn is_no_repeat(id: AccountId, stated: Stated, above: [Entry]) -> Bool {
  stated.is_zero() or every other in above {
    other.id.number != id.number or other.id.name != id.name or other.stated != stated
  }
}

// Nothing about this account says that its balance is among those above it already.
spec fn is_plainly_new(entry: Entry, above: [Entry]) -> Bool {
  not is_called_total(entry.id.title())
    and is_no_repeat(entry.id, entry.stated, above)
    and (is_account_number(entry.id.number)
      or entry.stated.is_zero()
      or not is_subtotal_of_latest(above, entry.stated))
}

// `kept_subtotals` has lines that stay doubted, though they may no longer add up.
pub fn read_sheet(
  grid: Grid,
  layout: Layout,
  verdicts: Map<LineId, Verdict>,
  kept_subtotals: Set<LineId> = Set(),
) -> Sheet {
  claim result.lines.size == grid.rows.size
  claim every i in 0..grid.rows.size { result.lines[i].row == grid.rows[i] }
  claim every line in result.lines {
    is_faithful(line.reading, line.row, layout, verdicts.get(line.id))
      and (line.reading != :no_amount or may_be_skipped(line.row, layout, grid.headings.header))
  }

  // Only the accountant counts a line that could count a balance twice.
  claim every i, line in result.lines {
    if line.reading is :account(entry) and verdicts.get(line.id) != :count {
      is_plainly_new(entry, accounts_in(result.lines[..i]))
    }
  }

  surveyed = whole_columns(grid, verdicts)
  tops = column_tops(grid)
  var reader = Reader { facts: Facts.of(grid, layout, tops, surveyed) }
  var lines = List<Line>()
  var repeats = Map<Text, Int>()
  for row in grid.rows {
    invariant identical(reader.counted.entries, accounts_in(lines))

    id = LineId { text: row.text, repeat: repeats.get(row.text) else 0 }
    repeats[row.text] = id.repeat + 1
    reading = reader.read(row, verdicts.get(id), kept_subtotals.has(id))
    lines.push(Line { id, row, reading })
  }

  uncovered = lines.filter(line => reader.uncovered_lines.has(line.row.line)).map(line => line.id)
  Sheet {
    column_tops: tops,
    whole_columns: surveyed,
    names_are_numbered: reader.facts.names_are_numbered,
    lines,
    uncovered_subtotals: uncovered,
  }
}

// `counted` has the accounts so far.
// `first_lines` has where each of those and each subtotal was first seen, by its number, name and
// amounts. `as_pasted` is none for as long as it would be the same as `counted`.
type Reader {
  facts: Facts,
  counted: Tally = Tally(),
  repeats: Map<AccountId, Int> = Map(),
  first_lines: Map<(Text, Text, Stated), Int> = Map(),
  as_pasted: AsPasted? = none,
  uncovered_lines: Set<Int> = Set(),
}
  claim every entry in @counted.entries {
    @first_lines.has((entry.id.number, entry.id.name, entry.stated))
  }

fn Reader.read(edit self, row: Row, verdict: Verdict?, is_kept_subtotal: Bool) -> Reading {
  claim is_faithful(result, row, @facts.layout, verdict) and @facts.layout == old @facts.layout
  claim (result != :no_amount or may_be_skipped(row, @facts.layout, @facts.headings.header))
    and @facts.headings.header == old @facts.headings.header

  // A total is left out by itself only if it's the sum of the accounts just above it.
  claim if result == :total {
    read_stated(row, @facts.layout) returns some(total)
      and is_sum_of_latest(old @counted.entries, total)
  }

  // A subtotal, a repeat or a numbered total never is.
  claim if result == :total {
    id = read_id(row, @facts.layout, old @facts.names_are_numbered)
    (id.title().is_empty() or (is_called_total(id.title()) and not is_account_number(id.number)))
      and read_stated(row, @facts.layout) returns some(total)
      and is_no_repeat(id, total, old @counted.entries)
  }

  // Nor is a line that has words, unless they call it a total.
  claim result != :total
    or may_be_total(row, read_id(row, @facts.layout, old @facts.names_are_numbered))

  claim if result is :account(entry) {
    verdict == :count or is_plainly_new(entry, old @counted.entries)
  }

  claim identical(
    @counted.entries,
    old @counted.entries + if result is :account(entry) { [entry] } else { [] },
  )

  if verdict == :leave_out {
    @note_left_out(row, is_kept_subtotal)
    return :left_out
  }

  if @facts.is_header_or_title(row) { return :no_amount }

  found = read_stated(row, @facts.layout) catch cell { return :doubtful(:unreadable(cell.text)) }
  stated = found
    else return if @facts.has_stray_amount(row) { :doubtful(:stray_amount) } else { :no_amount }
  id = read_id(row, @facts.layout, @facts.names_are_numbered)
  objection = if verdict == :count { none } else { @objection(row, id, stated) }
  if @note_subtotal(Entry { id, line: row.line, stated }, objection, verdict, is_kept_subtotal) {
    return :doubtful(:subtotal)
  }

  if objection is some(reading) { return reading }

  repeat = @repeats.get(id) else 0
  @repeats[id] = repeat + 1
  _ = @first_lines.get_or_insert((id.number, id.name, stated), row.line)
  kind = text_in(row, @facts.layout, :kind)
  entry = Entry { id: AccountId { ..id, repeat }, line: row.line, stated, kind }
  @counted.add(entry)
  :account(entry)
}

fn Reader.note_left_out(edit self, row: Row, is_kept_subtotal: Bool) {
  found = read_stated(row, @facts.layout) catch _ { none }
  stated = found else return
  if @facts.is_header_or_title(row) { return }
  id = read_id(row, @facts.layout, @facts.names_are_numbered)
  entry = Entry { id, line: row.line, stated }
  _ = @note_subtotal(entry, @objection(row, id, stated), :leave_out, is_kept_subtotal)
}

// Returns true for a subtotal, whether of the accounts that are counted or of those as pasted.
fn Reader.note_subtotal(
  edit self,
  entry: Entry,
  objection: Reading?,
  verdict: Verdict?,
  is_kept: Bool,
) -> Bool {
  if objection is some(reading) and reading is not :doubtful(:subtotal | :repeat(_)) {
    return false
  }

  if @as_pasted is none and (verdict == :leave_out or is_kept) {
    @as_pasted = AsPasted { counted: @counted, seen: Set.of(@first_lines.keys()) }
  }

  was_subtotal = if edit @as_pasted is some(all) {
    all.add(entry, verdict == :count)
  } else {
    false
  }

  if verdict == :count or objection is some(:doubtful(:repeat(_))) { return false }
  if objection is none and not was_subtotal and not is_kept { return false }
  if @as_pasted is not none and not was_subtotal { @uncovered_lines.add(entry.line) }

  // In a sheet that's pasted twice, the accounts above the second copy of a subtotal aren't
  // counted, so it can only be known as a repeat.
  @first_lines[(entry.id.number, entry.id.name, entry.stated)] = entry.line
  true
}

// What a line with a readable amount is, if it isn't plainly an account.
fn Reader.objection(self, row: Row, id: AccountId, stated: Stated) -> Reading? {
  if @facts.doubt_about(row) is some(doubt) { return :doubtful(doubt) }
  if not stated.is_zero() and @first_lines.get((id.number, id.name, stated)) is some(line) {
    return :doubtful(:repeat(line))
  }

  if id.title().is_empty() {
    if not @counted.adds_up_to(stated) { return :doubtful(:unnamed) }
    is_named = @facts.has_words(row) and not row.cells.any(cell => is_called_total(cell))
    return if is_named { :doubtful(:name_elsewhere) } else { :total }
  }

  has_number = is_account_number(id.number)
  if is_called_total(id.title()) {
    return called_a_total(has_number, @counted.adds_up_to(stated))
  }

  if has_number or stated.is_zero() { return none }
  if @counted.has_subtotal(stated) { :doubtful(:subtotal) } else { none }
}

table called_a_total(has_number: Bool, adds_up: Bool) -> Reading {
  false | true  => :total
  true  | true  => :doubtful(:numbered_total)
  _     | false => :doubtful(:wrong_total)
}
