// Deciding what each pasted line is. A line that might hold a balance is never dropped quietly.
import ../books/account { AccountId }
import ./amounts { is_wording }
import ./columns { ColumnTop, WholeColumn, column_tops, whole_columns }
import ./counting { Count }
import ./doubt { Doubt, LineId, Verdict }
import ./entry { Entry, Stated, is_called_total, read_id, read_stated, text_in }
import ./facts { Facts }
import ./grid { Grid }
import ./layout { Layout }
import ./numbers { is_account_number }
import ./rows { Row }
import ./tally { is_subtotal_of_latest, is_sum_of_latest }
import ./totals { doubt_about_total, looks_like_total }

pub type Reading = account(Entry) | no_amount | total | left_out | doubtful(Doubt)

pub table describe(reading: Reading) -> Str {
  :account(_)  => "Account"
  :no_amount   => "Heading, or no balance"
  :total       => "Total, which adds up"
  :left_out    => "Left out by hand"
  :doubtful(_) => "Needs a look"
}

pub data Line { id: LineId, row: Row, reading: Reading }

// `uncovered_subtotals` has the lines that only add up because others were left out.
pub data Sheet {
  column_tops: List<ColumnTop>,
  whole_columns: List<WholeColumn>,
  names_are_numbered: Bool,
  lines: List<Line>,
  uncovered_subtotals: List<LineId>,
}

pub fn Sheet.entries(self) -> List<Entry> {
  claim result.size == @lines.count(line => line.reading is :account(_))
  claim every line in @lines {
    if line.reading is :account(entry) { result.has(entry) }
  }

  @lines.filter_map(line => if line.reading is :account(entry) { some(entry) } else { none })
}

pub fn Sheet.doubtful_lines(self) -> List<Line> {
  @lines.filter(line => line.reading is :doubtful(_))
}

// A line is only left out by hand, and an account has the amounts that are on its own line.
spec fn is_faithful(reading: Reading, row: Row, layout: Layout, verdict: Verdict?) -> Bool {
  (reading is :left_out) == (verdict == :leave_out)
    and if reading is :account(entry) {
      entry.line == row.line
        and read_stated(row, layout) returns some(stated)
        and stated == entry.stated
    }
}

// A line with an amount is only taken for a heading if it's the header again, or comes before it.
spec fn may_be_skipped(row: Row, layout: Layout, header: Row?) -> Bool {
  (header is some(found) and (row.cells == found.cells or row.line < found.line))
    or read_stated(row, layout) returns none
}

// The line is called a total, or has no words in any column.
spec fn may_be_total(row: Row, id: AccountId) -> Bool {
  is_called_total(id.title())
    or row.cells.any(cell => is_called_total(cell))
    or not row.cells.any(cell => is_wording(cell))
}

spec fn accounts_in(lines: [Line]) -> [Entry] {
  lines.filter_map(line => if line.reading is :account(entry) { some(entry) } else { none })
}

spec fn is_no_repeat(id: AccountId, stated: Stated, above: [Entry]) -> Bool {
  stated.is_zero() or every other in above {
    other.id.number != id.number or other.id.name != id.name or other.stated != stated
  }
}

// Nothing about this account says that its balance is among those above it already.
spec fn is_plainly_new(entry: Entry, above: [Entry]) -> Bool {
  not is_called_total(entry.id.title())
    and is_no_repeat(entry.id, entry.stated, above)
    and (is_account_number(entry.id.number)
      or entry.stated.is_zero()
      or not is_subtotal_of_latest(above, entry.stated))
}

// `uncovered_earlier` has subtotals that stay doubted, though they may no longer add up.
pub fn read_sheet(
  grid: Grid,
  layout: Layout,
  verdicts: Map<LineId, Verdict>,
  uncovered_earlier: Set<LineId>,
) -> Sheet {
  claim result.lines.size == grid.rows.size
  claim every i in 0..grid.rows.size { result.lines[i].row == grid.rows[i] }
  claim every line in result.lines {
    is_faithful(line.reading, line.row, layout, verdicts.get(line.id))
      and (line.reading != :no_amount or may_be_skipped(line.row, layout, grid.headings.header))
  }

  // Only the accountant counts a line that could count a balance twice.
  claim every i, line in result.lines {
    if line.reading is :account(entry) and verdicts.get(line.id) != :count {
      is_plainly_new(entry, accounts_in(result.lines[..i]))
    }
  }

  (tops, columns) = (column_tops(grid), whole_columns(grid, verdicts))
  facts = Facts.of(grid, layout, tops, columns)
  var count = Count(uncovered_earlier), lines = List<Line>(), copies = Map<Text, Int>()
  for row in grid.rows {
    invariant identical(count.accounts(), accounts_in(lines))

    edit repeat = copies.get_or_insert(row.text, 0)
    id = LineId { text: row.text, repeat }
    repeat += 1
    reading = read_line(row, id, verdicts.get(id), facts, edit count)
    lines.push(Line { id, row, reading })
  }

  Sheet {
    column_tops: tops,
    whole_columns: columns,
    names_are_numbered: facts.names_are_numbered,
    lines,
    uncovered_subtotals: count.uncovered_now,
  }
}

fn read_line(
  row: Row,
  line: LineId,
  verdict: Verdict?,
  facts: Facts,
  edit count: Count,
) -> Reading {
  claim is_faithful(result, row, facts.layout, verdict)
  claim result != :no_amount or may_be_skipped(row, facts.layout, facts.headings.header)

  // A total is left out by itself only if it's the sum of the accounts just above it.
  claim if result == :total {
    read_stated(row, facts.layout) returns some(total)
      and is_sum_of_latest(old count.accounts(), total)
  }

  // A subtotal, a repeat or a numbered total never is.
  claim if result == :total {
    id = read_id(row, facts.layout, facts.names_are_numbered)
    (id.title().is_empty() or (is_called_total(id.title()) and not is_account_number(id.number)))
      and read_stated(row, facts.layout) returns some(total)
      and is_no_repeat(id, total, old count.accounts())
  }

  // Nor is a line that has words, unless they call it a total.
  claim result != :total or may_be_total(row, read_id(row, facts.layout, facts.names_are_numbered))

  claim if result is :account(entry) {
    verdict == :count or is_plainly_new(entry, old count.accounts())
  }

  claim identical(
    count.accounts(),
    old count.accounts() + if result is :account(entry) { [entry] } else { [] },
  )

  // A line that's left out is examined like any other, since a subtotal may still include it.
  reading = examine(row, line, verdict, facts, edit count)
  if verdict == :leave_out { :left_out } else { reading }
}

fn examine(row: Row, line: LineId, verdict: Verdict?, facts: Facts, edit count: Count) -> Reading {
  if facts.is_header_or_title(row) { return :no_amount }

  found = read_stated(row, facts.layout) catch cell { return :doubtful(:unreadable(cell.text)) }
  stated = found else {
    // Looking for a stray amount is slow, and wasted on a line that's left out.
    is_stray = verdict != :leave_out and facts.has_stray_amount(row)
    return if is_stray { :doubtful(:stray_amount) } else { :no_amount }
  }

  if verdict != :count and facts.doubt_about(row) is some(doubt) { return :doubtful(doubt) }

  id = read_id(row, facts.layout, facts.names_are_numbered)
  var entry = Entry { id, line: row.line, stated }
  finding = count.judge(entry, line, verdict)
  if verdict != :count and finding.standing is not :repeat(_) and looks_like_total(id) {
    doubt = doubt_about_total(row, entry, facts, count) else return :total
    return :doubtful(doubt)
  }

  if finding.standing == :account {
    (entry.id, entry.kind) = (count.next_id(id), text_in(row, facts.layout, :kind))
  }

  count.record(entry, line, finding)
  match finding.standing {
    :account => :account(entry)
    :left_out => :left_out
    :repeat(first) => :doubtful(:repeat(first))
    :subtotal => :doubtful(:subtotal)
  }
}
