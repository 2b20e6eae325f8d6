// A finished intake. Every export is written from one of these.
import ../books/account { plain_words }
import ../books/money { Totals, show }
import ../mapping/placement { Placement }
import ../mapping/statement { Posting, Statement }
import ../reading/choice { Choice, name_columns }
import ../reading/sheet { Line }
import ../reading/signs { Convention }

// Where the figures came from.
pub data Origin { client: Text, choice: Choice, convention: Convention, lines: List<Line> }

pub type Report {
  pub readonly origin: Origin,
  pub readonly statement: Statement,
  pub readonly totals: Totals,
  pub readonly client_totals: Totals,
}
  // An imbalance is carried through to the cent, and none is made where the client had none.
  claim @totals.debits - @totals.credits == @client_totals.debits - @client_totals.credits
  // No figure leaves while the accountant has yet to say which columns hold the balances.
  claim @origin.choice is not :open

// There's no report while the choice of columns or any account waits.
pub fn Report.of(origin: Origin, placements: [Placement]) -> Report? {
  claim (result is none)
    == (origin.choice is :open
      or placements.any(it => it.decision is :held_back(_, _) | :tied(_) | :unclaimed))
  claim if result is some(report) {
    report.totals.debits - report.totals.credits == placements.sum(it => it.account.balance)
  }

  if origin.choice is :open { return none }
  statement = Statement.of(placements)
  if not statement.waiting.is_empty() { return none }

  totals = statement.totals()
  client_totals = Totals.of(placements.map(it => it.account.balance))
  Report { origin, statement, totals, client_totals }
}

pub fn Report.file_name(self, ending: Str) -> Text {
  "{plain_words(@origin.client)} {ending}".trim().replace(" ", "-")
}

// The client's line that a posting came from, as it was pasted.
pub fn Report.quote(self, posting: Posting) -> Str {
  lines = @origin.lines
  lines[lines.partition_point(line => line.row.line < posting.source.account.line)].row.text
}

// What a reader of the figures has to be told, starting with whether they balance.
pub fn Report.remarks(self) -> List<Text> {
  var remarks: List<Text> = [@totals.verdict()]
  if @origin.choice is :made(used) {
    remarks.push("The balances were read from {name_columns(used)}")
  }

  netted = @client_totals.debits - @totals.debits
  if netted != 0 {
    why = "because debits and credits in one category are netted"
    remarks.push("Each total is {show(netted)} below the client's, {why}")
  }

  for line in @origin.lines {
    if line.reading != :left_out { continue }
    words = line.row.text.words().list().join(" ")
    remarks.push("Line {line.row.line} was left out by hand: {words}")
  }

  remarks
}
