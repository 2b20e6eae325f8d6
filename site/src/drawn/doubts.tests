// Draws sheets from so few names and amounts that lines often repeat or add up, and works out what
// each line is by README.md's words alone. This must share no code with reading/.
import random { Rng }
import ../intake { Intake, Source }
import ../reading/doubt { LineId, Verdict }
import ../reading/helpers { pasted, sheet_of }
import ../reading/layout { Layout }
import ../reading/sheet { Reading }
import ./books { pick }

data Drawn { line: Int, number: Text, name: Text, debit: Int, credit: Int, verdict: Verdict? }

fn draw_line(edit rng: Rng, line: Int) -> Drawn {
  Drawn {
    line,
    number: pick(edit rng, ["", "", "", "1000", "4000"]),
    name: pick(edit rng, ["Cash", "Cash", "Bank", "Sales", "Rent", "Total", ""]),
    debit: pick(edit rng, [0, 0, 1, 1, 2, 3, -1]),
    credit: pick(edit rng, [0, 0, 0, 0, 1, 2]),
    verdict: pick(edit rng, [none, none, none, none, some(Verdict.count), some(Verdict.leave_out)]),
  }
}

// A zero is written in several ways, so that the same amounts needn't be the same text.
fn Drawn.text(self, edit rng: Rng) -> Text {
  credit = if @credit == 0 { pick(edit rng, ["", "-", "0.00"]) } else { "{@credit}" }
  "{@number};{@name};{@debit};{credit}"
}

fn Drawn.is_zero(self) -> Bool { @debit == 0 and @credit == 0 }

fn Drawn.repeats(self, other: Drawn) -> Bool {
  (@number, @name, @debit, @credit) == (other.number, other.name, other.debit, other.credit)
}

fn Drawn.is_sum_of(self, run: [Drawn]) -> Bool {
  (debits, credits) = (run.sum(it => it.debit), run.sum(it => it.credit))
  if @debit != 0 and @credit != 0 { return (debits, credits) == (@debit, @credit) }
  debits - credits == @debit - @credit
}

type Taken = account | total | left_out | repeat_of(Int) | subtotal | doubted

// What a line with no verdict is taken for. `originals` has the accounts and the subtotals above
// it.
fn Drawn.taken_for(self, accounts: [Drawn], originals: [Drawn]) -> Taken {
  if not @is_zero() and originals.first_where(it => @repeats(it)) is some(first) {
    return :repeat_of(first.line)
  }

  firsts = List.filled_by(accounts.size, i => i).filter(first => @is_sum_of(accounts[first..]))
  if @name == "Total" or (@name.is_empty() and @number.is_empty()) {
    return if @number.is_empty() and not firsts.is_empty() { :total } else { :doubted }
  }

  has_two = firsts.any(first => accounts[first..].count(it => not it.is_zero()) >= 2)
  if @number.is_empty() and not @is_zero() and has_two { :subtotal } else { :account }
}

// `before` has what each line was taken for with none left out, if any is.
fn take_lines(drawn: [Drawn], before: [Taken]) -> List<Taken> {
  var found = List<Taken>(), accounts = List<Drawn>(), originals = List<Drawn>()
  for i, one in drawn {
    var unjudged = one.taken_for(accounts, originals)
    if unjudged == :account and before.get(i) == :subtotal { unjudged = :subtotal }
    taken: Taken = match one.verdict {
      some(:count) => :account
      some(:leave_out) => :left_out
      none => unjudged
    }

    found.push(taken)
    if taken == :account { accounts.push(one) }
    if taken == :account or unjudged == :subtotal { originals.push(one) }
  }

  found
}

// This goes by what the page would say.
fn as_taken(reading: Reading) -> Taken? {
  match reading {
    :account(_) => :account
    :total => :total
    :left_out => :left_out
    :no_amount => none
    :doubtful(doubt) => {
      expect doubt.can_count()
      if doubt.explain().contains("subtotal") { return :subtotal }
      line = doubt.explain().cut_text(" as line ").1 else return :doubted
      :repeat_of(try line.trim_suffix(".").to_int())
    }
  }
}

// The sheet's lines, and an intake that has it with no verdict yet.
fn draw_sheet(edit rng: Rng) -> (List<Drawn>, Intake) {
  var drawn = List<Drawn>(), text = "No;Account;Debit;Credit"
  for line in 2..rng.between(3, 30) {
    one = draw_line(edit rng, line)
    text.add("\n{one.text(edit rng)}")
    drawn.push(one)
  }

  var intake = pasted(text)
  intake.set_layout(Layout {
    separator: :semicolon,
    decimal: :point,
    roles: [:number, :name, :debit, :credit],
  })

  (drawn, intake)
}

test "a line is doubted just when it could count a balance twice, until it has a verdict" (
  seed: u32,
) {
  var rng = random.new(seed)
  (drawn, intake) = draw_sheet(edit rng)
  var verdicts = Map<LineId, Verdict>()
  for i, line in sheet_of(intake).lines[1..] {
    if drawn[i].verdict is some(verdict) { verdicts[line.id] = verdict }
  }

  sheet = Source { ..intake.source, verdicts }.sheet(intake.source.layout())
  with_none_left_out = drawn.map(it => Drawn {
    ..it,
    verdict: if it.verdict == :leave_out { none } else { it.verdict },
  })

  expect sheet.lines[1..].map(line => as_taken(line.reading))
    == take_lines(drawn, take_lines(with_none_left_out, [])).map(taken => some(taken))
}

test "whichever accounts are left out, in any order, no subtotal's question goes unanswered" (
  seed: u32,
) {
  var rng = random.new(seed), intake = draw_sheet(edit rng).1, subtotals = Set<Int>()
  loop {
    sheet = sheet_of(intake)
    for line in sheet.lines {
      if as_taken(line.reading) == :subtotal { subtotals.add(line.row.line) }
      if subtotals.has(line.row.line) { expect line.reading is :doubtful(_) }
    }

    accounts = sheet.lines.filter(line => line.reading is :account(_))
    if accounts.is_empty() { break }
    intake.leave_out_account(pick(edit rng, accounts).id, sheet)
  }
}
