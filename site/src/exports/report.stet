// A finished intake. Every export is written from one of these.
import ../books/account { Account, plain_words }
import ../books/chart { Chart }
import ../books/money { Precision, Side, Totals, are_totals_of, rounded_cents, show, side_of }
import ../mapping/placement { Placement }
import ../mapping/statement {
  Figure, Posting, Statement, are_figures_of, are_in_order, are_placed_in,
}
import ../reading/choice { Choice, name_columns }
import ../reading/sheet { Line }
import ../reading/signs { Convention }

// Where the figures came from. `convention` is none until the accountant has confirmed the signs.
pub data Origin { client: Text, choice: Choice, convention: Convention?, lines: List<Line> }

// The sheet has an account, and the accountant has answered every question about how to read it.
spec fn is_settled(origin: Origin) -> Bool {
  origin.choice is not :open
    and origin.convention is not none
    and (every line in origin.lines { line.reading is not :doubtful(_) })
    and (any line in origin.lines { line.reading is :account(_) })
}

spec fn is_ascending(lines: [Line]) -> Bool {
  every j in 0..lines.size {
    every i in 0..j { lines[i].row.line < lines[j].row.line }
  }
}

spec fn is_line_of(line: Line, account: Account) -> Bool {
  line.row.line == account.line and line.reading is :account(entry) and entry.id == account.id
}

pub type Report {
  pub readonly origin: Origin,
  pub readonly chart: Chart,
  pub readonly statement: Statement,
  pub readonly totals: Totals,
  pub readonly client_totals: Totals,
}
  claim are_totals_of(@totals, @statement.figures.map(figure => figure.balance))
  claim are_in_order(@statement.figures, @chart)
  // An imbalance is carried through to the cent, and none is made where the client had none.
  claim @totals.debits - @totals.credits == @client_totals.debits - @client_totals.credits
  // No figure leaves while the columns, the signs, a line or an account waits for the accountant.
  claim is_settled(@origin) and @statement.waiting.is_empty()
  // Each step of a trail leads to the one line that its account was read from.
  claim is_ascending(@origin.lines)
  claim every figure in @statement.figures {
    every posting in figure.trail {
      @origin.lines.any(line => is_line_of(line, posting.source.account))
    }
  }

// There's one placement for each of the lines that were read as accounts, in the same order.
fn are_placements_of(placements: [Placement], lines: [Line]) -> Bool {
  claim if result {
    is_ascending(lines)
      and placements.size == lines.count(line => line.reading is :account(_))
      and every placement in placements { lines.any(line => is_line_of(line, placement.account)) }
  }

  var at = 0
  for i, line in lines {
    invariant every k in 0..at { lines.any(it => is_line_of(it, placements[k].account)) }

    if i > 0 and lines[i - 1].row.line >= line.row.line { return false }
    :account(entry) = line.reading else continue
    account = placements.get(at)?.account else return false
    if account.line != line.row.line or account.id != entry.id { return false }
    at += 1
  }

  at == placements.size
}

pub fn Report.of(origin: Origin, placements: [Placement], chart: Chart) -> Report? {
  // No proof reaches the live values that pass these in, so this is checked on every call.
  require are_placements_of(placements, origin.lines) and are_placed_in(placements, chart)
  claim (result is none)
    == (not is_settled(origin)
      or placements.any(
        it => it.decision is :stranded(_) | :held_back(_, _) | :tied(_) | :unclaimed
      ))
  claim if result is some(report) {
    identical(report.origin, origin)
      and identical(report.chart, chart)
      and are_figures_of(report.statement.figures, placements, chart)
      and are_totals_of(report.client_totals, placements.map(it => it.account.balance))
      and report.totals.debits - report.totals.credits == placements.sum(it => it.account.balance)
  }

  if origin.choice is :open or origin.convention is none { return none }
  if origin.lines.any(line => line.reading is :doubtful(_)) { return none }
  if not origin.lines.any(line => line.reading is :account(_)) { return none }

  statement = Statement.of(placements, chart)
  if not statement.waiting.is_empty() { return none }

  totals = statement.totals()
  client_totals = Totals.of(placements.map(it => it.account.balance))
  Report { origin, chart, statement, totals, client_totals }
}

pub fn Report.convention(self) -> Convention {
  @origin.convention else panic("a report's signs are confirmed")
}

pub fn Report.file_name(self, ending: Str) -> Text {
  "{plain_words(@origin.client)} {ending}".trim().replace(" ", "-")
}

// The client's line that a posting came from, as it was pasted.
pub fn Report.quote(self, posting: Posting) -> Str {
  claim every line in @origin.lines {
    line.row.line != posting.source.account.line or result == line.row.text
  }

  lines = @origin.lines
  lines[lines.partition_point(line => line.row.line < posting.source.account.line)].row.text
}

// What a reader of the figures has to be told, starting with whether they balance.
pub fn Report.remarks(self) -> List<Text> {
  claim result.first() == @totals.verdict()

  [@totals.verdict()] + @other_remarks(:cents)
}

// The remarks that follow the verdict. Their amounts are in cents at either precision.
fn Report.other_remarks(self, precision: Precision) -> List<Text> {
  claim every remark in result { not remark.starts_with("In balance") }

  var remarks = List<Text>()
  if @origin.choice is :made(used) {
    remarks.push("The balances were read from {name_columns(used)}")
  }

  netted = @client_totals.debits - @totals.debits
  if netted != 0 {
    why = "because debits and credits in one category are netted"
    totals = if precision == :cents { "Each total" } else { "Before rounding, each total" }
    remarks.push("{totals} is {show(netted)} below the client's, {why}")
  }

  for line in @origin.lines {
    if line.reading != :left_out { continue }
    words = line.row.text.words().list().join(" ")
    remarks.push("Line {line.row.line} was left out by hand: {words}")
  }

  remarks
}

spec fn column_sum(figures: [Figure], side: Side, precision: Precision) -> Int {
  figures.sum(figure => if side_of(figure.balance) == side {
    rounded_cents(precision, figure.balance).abs()
  } else {
    0
  })
}

// The foot of the balances, which adds up the figures as they're given.
pub fn Report.totals_in(self, precision: Precision) -> Totals {
  claim result.debits.units == column_sum(@statement.figures, :debit, precision)
  claim result.credits.units == column_sum(@statement.figures, :credit, precision)
  claim if precision == :cents { result == @totals }

  Totals.of(@statement.figures.map(figure => precision.round(figure.balance)))
}

// The remarks that go under the balances.
pub fn Report.remarks_in(self, precision: Precision) -> List<Text> {
  claim if precision == :cents {
    result == @remarks()
  } else {
    result.last() == "Rounded to whole units"
  }

  spec gap = column_sum(@statement.figures, :debit, precision)
    - column_sum(@statement.figures, :credit, precision)
  claim result[0].starts_with(
    if gap == 0 and @client_totals.is_balanced() { "In balance" } else { "Out of balance" }
  )

  // Unless the rounded totals are out by just what the client is, a remark has the exact verdict.
  claim @client_totals.is_balanced()
    or gap == @client_totals.debits.units - @client_totals.credits.units
    or result.any(remark => remark.starts_with(@totals.verdict()))

  // However the totals round, the remarks tell a client who balances from one who doesn't.
  claim result.any(remark => remark.starts_with("In balance")) == @client_totals.is_balanced()

  if precision == :cents { return @remarks() }
  verdicts = rounded_verdicts(@totals, @totals_in(precision))
  verdicts + @other_remarks(precision) + ["Rounded to whole units"]
}

// Rounding can make an imbalance, shrink one, turn it round or cancel it. Whichever it does, the
// client's own verdict is given too.
fn rounded_verdicts(exact: Totals, rounded: Totals) -> List<Text> {
  verdict = rounded.verdict(precision: :whole_units)
  if exact.difference() == rounded.difference() { return [verdict] }

  before = "{exact.verdict()} before rounding"
  if rounded.is_balanced() { return ["{before}, though the rounded totals are equal"] }
  [verdict, before]
}
