// Deciding what each pasted line is. A line that might hold a balance is never dropped quietly.
import ../books/account { AccountId }
import ./amounts { is_amount, is_mark_or_currency, is_wording }
import ./as_pasted { AsPasted }
import ./columns { ColumnTop, WholeColumn, column_tops, marks_and_currencies, whole_columns }
import ./doubt { Doubt, LineId, Verdict }
import ./entry { Entry, Stated, read_id, read_stated, text_in }
import ./grid { Grid }
import ./heading_words { could_be_headings }
import ./layout { Layout }
import ./names { are_names_numbered }
import ./numbers { is_account_number }
import ./rows { Row }
import ./suspicion {
  is_called_total, is_side_column, is_uncut_account, may_be_account, may_be_cut,
  may_have_two_accounts, unclear_spacing,
}
import ./tally { Tally, is_subtotal_of_latest, is_sum_of_latest }
import ./titles { is_dated_title }

pub type Reading = account(Entry) | no_amount | total | left_out | doubtful(Doubt)

pub table describe(reading: Reading) -> Str {
  :account(_)  => "Account"
  :no_amount   => "Heading, or no balance"
  :total       => "Total, which adds up"
  :left_out    => "Left out by hand"
  :doubtful(_) => "Needs a look"
}

pub data Line { id: LineId, row: Row, reading: Reading }

// `uncovered_subtotals` has the lines that only add up because others were left out.
pub data Sheet {
  column_tops: List<ColumnTop>,
  whole_columns: List<WholeColumn>,
  names_are_numbered: Bool,
  lines: List<Line>,
  uncovered_subtotals: List<LineId>,
}

pub fn Sheet.entries(self) -> List<Entry> {
  claim result.size == @lines.count(line => line.reading is :account(_))
  claim every line in @lines {
    if line.reading is :account(entry) { result.has(entry) }
  }

  @lines.filter_map(line => if line.reading is :account(entry) { some(entry) } else { none })
}

pub fn Sheet.doubtful_lines(self) -> List<Line> {
  @lines.filter(line => line.reading is :doubtful(_))
}

// A line is only left out by hand, and an account has the amounts that are on its own line.
spec fn is_faithful(reading: Reading, row: Row, layout: Layout, verdict: Verdict?) -> Bool {
  (reading is :left_out) == (verdict == :leave_out)
    and if reading is :account(entry) {
      entry.line == row.line
        and read_stated(row, layout) returns some(stated)
        and stated == entry.stated
    }
}

// A line with an amount is only taken for a heading if it's the header again, or comes before it.
spec fn may_be_skipped(row: Row, layout: Layout, header: Row?) -> Bool {
  (header is some(found) and (row.cells == found.cells or row.line < found.line))
    or read_stated(row, layout) returns none
}

// The line is called a total, or has no words in any column.
spec fn may_be_total(row: Row, id: AccountId) -> Bool {
  is_called_total(id.title())
    or row.cells.any(cell => is_called_total(cell))
    or not row.cells.any(cell => is_wording(cell))
}

spec fn accounts_in(lines: [Line]) -> [Entry] {
  lines.filter_map(line => if line.reading is :account(entry) { some(entry) } else { none })
}

spec fn is_no_repeat(id: AccountId, stated: Stated, above: [Entry]) -> Bool {
  stated.is_zero() or every other in above {
    other.id.number != id.number or other.id.name != id.name or other.stated != stated
  }
}

// Nothing about this account says that its balance is among those above it already.
spec fn is_plainly_new(entry: Entry, above: [Entry]) -> Bool {
  not is_called_total(entry.id.title())
    and is_no_repeat(entry.id, entry.stated, above)
    and (is_account_number(entry.id.number)
      or entry.stated.is_zero()
      or not is_subtotal_of_latest(above, entry.stated))
}

// `kept_subtotals` has lines that stay doubted, though they may no longer add up.
pub fn read_sheet(
  grid: Grid,
  layout: Layout,
  verdicts: Map<LineId, Verdict>,
  kept_subtotals: Set<LineId> = Set(),
) -> Sheet {
  claim result.lines.size == grid.rows.size
  claim every i in 0..grid.rows.size { result.lines[i].row == grid.rows[i] }
  claim every line in result.lines {
    is_faithful(line.reading, line.row, layout, verdicts.get(line.id))
      and (line.reading != :no_amount or may_be_skipped(line.row, layout, grid.headings.header))
  }

  // Only the accountant counts a line that could count a balance twice.
  claim every i, line in result.lines {
    if line.reading is :account(entry) and verdicts.get(line.id) != :count {
      is_plainly_new(entry, accounts_in(result.lines[..i]))
    }
  }

  surveyed = whole_columns(grid, verdicts)
  var reader = Reader(grid, layout, surveyed), lines = List<Line>(), repeats = Map<Text, Int>()
  for row in grid.rows {
    invariant identical(reader.counted.entries, accounts_in(lines))

    id = LineId { text: row.text, repeat: repeats.get(row.text) else 0 }
    repeats[row.text] = id.repeat + 1
    reading = reader.read(row, verdicts.get(id), kept_subtotals.has(id))
    lines.push(Line { id, row, reading })
  }

  uncovered = lines.filter(line => reader.uncovered_lines.has(line.row.line)).map(line => line.id)
  Sheet {
    column_tops: reader.columns,
    whole_columns: surveyed,
    names_are_numbered: reader.names_are_numbered,
    lines,
    uncovered_subtotals: uncovered,
  }
}

// `width` is how many cells a line should have, and `counted` has the accounts so far.
// `first_lines` has where each of those and each subtotal was first seen, by its number, name and
// amounts. `as_pasted` is none for as long as it would be the same as `counted`.
type Reader {
  layout: Layout,
  header: Row?,
  unclear_headings: Set<List<Text>>,
  last_heading_line: Int,
  columns: List<ColumnTop>,
  amount_columns: Set<Int>,
  side_columns: List<Size>,
  mark_columns: List<Size>,
  width: Int,
  unclear_lines: Set<Int>,
  names_are_numbered: Bool,
  counted: Tally = Tally(),
  repeats: Map<AccountId, Int> = Map(),
  first_lines: Map<(Text, Text, Stated), Int> = Map(),
  as_pasted: AsPasted? = none,
  uncovered_lines: Set<Int> = Set(),
}
  claim every entry in @counted.entries {
    @first_lines.has((entry.id.number, entry.id.name, entry.stated))
  }

fn Reader.new(grid: Grid, layout: Layout, surveyed: [WholeColumn]) -> Reader {
  last_heading_line = grid.above_body().last()?.line else 0
  width = grid.usual_width()
  columns = column_tops(grid)
  amount_columns = Set.of(surveyed.filter(it => it.id.is_for_amounts).map(it => Int(it.id.index)))
  side_columns =
    columns.map(it => it.index).filter(index => is_side_column(grid.rows, layout, index))
  mark_columns = marks_and_currencies(columns)
  unclear_lines = unclear_spacing(grid.rows, layout.separator)
  names_are_numbered = are_names_numbered(grid, layout)
  Reader {
    layout,
    header: grid.headings.header,
    unclear_headings: grid.headings.unclear,
    last_heading_line,
    columns,
    amount_columns,
    side_columns,
    mark_columns,
    width,
    unclear_lines,
    names_are_numbered,
  }
}

fn Reader.read(edit self, row: Row, verdict: Verdict?, is_kept_subtotal: Bool) -> Reading {
  claim is_faithful(result, row, @layout, verdict) and @layout == old @layout
  claim (result != :no_amount or may_be_skipped(row, @layout, @header)) and @header == old @header

  // A total is left out by itself only if it's the sum of the accounts just above it.
  claim if result == :total {
    read_stated(row, @layout) returns some(total) and is_sum_of_latest(old @counted.entries, total)
  }

  // A subtotal, a repeat or a numbered total never is.
  claim if result == :total {
    id = read_id(row, @layout, old @names_are_numbered)
    (id.title().is_empty() or (is_called_total(id.title()) and not is_account_number(id.number)))
      and read_stated(row, @layout) returns some(total)
      and is_no_repeat(id, total, old @counted.entries)
  }

  // Nor is a line that has words, unless they call it a total.
  claim result != :total or may_be_total(row, read_id(row, @layout, old @names_are_numbered))

  claim if result is :account(entry) {
    verdict == :count or is_plainly_new(entry, old @counted.entries)
  }

  claim identical(
    @counted.entries,
    old @counted.entries + if result is :account(entry) { [entry] } else { [] },
  )

  if verdict == :leave_out {
    @note_left_out(row, is_kept_subtotal)
    return :left_out
  }

  if @is_header_or_title(row) { return :no_amount }

  found = read_stated(row, @layout) catch cell { return :doubtful(:unreadable(cell.text)) }
  stated = found
    else return if @has_stray_amount(row) { :doubtful(:stray_amount) } else { :no_amount }
  id = read_id(row, @layout, @names_are_numbered)
  objection = if verdict == :count { none } else { @objection(row, id, stated) }
  if @note_subtotal(Entry { id, line: row.line, stated }, objection, verdict, is_kept_subtotal) {
    return :doubtful(:subtotal)
  }

  if objection is some(reading) { return reading }

  repeat = @repeats.get(id) else 0
  @repeats[id] = repeat + 1
  _ = @first_lines.get_or_insert((id.number, id.name, stated), row.line)
  kind = text_in(row, @layout, :kind)
  entry = Entry { id: AccountId { ..id, repeat }, line: row.line, stated, kind }
  @counted.add(entry)
  :account(entry)
}

fn Reader.note_left_out(edit self, row: Row, is_kept_subtotal: Bool) {
  found = read_stated(row, @layout) catch _ { none }
  stated = found else return
  if @is_header_or_title(row) { return }
  id = read_id(row, @layout, @names_are_numbered)
  entry = Entry { id, line: row.line, stated }
  _ = @note_subtotal(entry, @objection(row, id, stated), :leave_out, is_kept_subtotal)
}

// Returns true for a subtotal, whether of the accounts that are counted or of those as pasted.
fn Reader.note_subtotal(
  edit self,
  entry: Entry,
  objection: Reading?,
  verdict: Verdict?,
  is_kept: Bool,
) -> Bool {
  if objection is some(reading) and reading is not :doubtful(:subtotal | :repeat(_)) {
    return false
  }

  if @as_pasted is none and (verdict == :leave_out or is_kept) {
    @as_pasted = AsPasted { counted: @counted, seen: Set.of(@first_lines.keys()) }
  }

  was_subtotal = if edit @as_pasted is some(all) {
    all.add(entry, verdict == :count)
  } else {
    false
  }

  if verdict == :count or objection is some(:doubtful(:repeat(_))) { return false }
  if objection is none and not was_subtotal and not is_kept { return false }
  if @as_pasted is not none and not was_subtotal { @uncovered_lines.add(entry.line) }

  // In a sheet that's pasted twice, the accounts above the second copy of a subtotal aren't
  // counted, so it can only be known as a repeat.
  @first_lines[(entry.id.number, entry.id.name, entry.stated)] = entry.line
  true
}

// A long report repeats its header on each page.
fn Reader.is_header_or_title(self, row: Row) -> Bool {
  header = @header else return false
  if @unclear_headings.has(row.cells) { return false }
  row.cells == header.cells
    or (row.line < header.line and could_be_headings(row) and not may_be_account(row, @layout))
}

fn Reader.has_stray_amount(self, row: Row) -> Bool {
  for column, cell in row.cells {
    is_accounted_for = @layout.role(column) == :number or @side_columns.has(column)
    if is_amount(cell) and not is_accounted_for { return true }
  }

  is_uncut_account(row) or @unclear_lines.has(row.line)
}

// An account can be called "Credit" or "USD", so those are words too, outside their own columns.
fn Reader.has_words(self, row: Row) -> Bool {
  if row.cells.any(cell => is_wording(cell)) { return true }
  for column, cell in row.cells {
    is_in_place = @layout.role(column) == :mark or @mark_columns.has(column)
    if is_mark_or_currency(cell) and not is_in_place { return true }
  }

  false
}

// What a line with a readable amount is, if it isn't plainly an account.
fn Reader.objection(self, row: Row, id: AccountId, stated: Stated) -> Reading? {
  if @unclear_headings.has(row.cells) { return :doubtful(:more_headings) }
  if row.line < (@header?.line else 0) { return :doubtful(:above_header) }
  if may_be_cut(row, @layout, @width, @amount_columns) { return :doubtful(:cut_amount) }
  if may_have_two_accounts(row, @layout) { return :doubtful(:two_accounts) }
  if row.line <= @last_heading_line or is_dated_title(row) { return :doubtful(:dated_title) }
  if @unclear_lines.has(row.line) { return :doubtful(:unclear_spacing) }
  if not stated.is_zero() and @first_lines.get((id.number, id.name, stated)) is some(line) {
    return :doubtful(:repeat(line))
  }

  if id.title().is_empty() {
    if not @counted.adds_up_to(stated) { return :doubtful(:unnamed) }
    is_named = @has_words(row) and not row.cells.any(cell => is_called_total(cell))
    return if is_named { :doubtful(:name_elsewhere) } else { :total }
  }

  has_number = is_account_number(id.number)
  if is_called_total(id.title()) {
    return called_a_total(has_number, @counted.adds_up_to(stated))
  }

  if has_number or stated.is_zero() { return none }
  if @counted.has_subtotal(stated) { :doubtful(:subtotal) } else { none }
}

table called_a_total(has_number: Bool, adds_up: Bool) -> Reading {
  false | true  => :total
  true  | true  => :doubtful(:numbered_total)
  _     | false => :doubtful(:wrong_total)
}
