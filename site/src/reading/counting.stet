// Counting a sheet's accounts from the top, and telling which lines could count a balance twice.
//
// `Ledger.standing_of` says what a repeat or a subtotal is. Leaving out an account mustn't end a
// subtotal's doubt, so `Count.judge` takes a line for one in any of three ways:
// - It adds up the accounts that are counted.
// - It adds them up as they were pasted, with none left out.
// - It was *uncovered* earlier: it came to add up only because a line was left out. Neither sum may
//   show that once another is, so `Intake.leave_out_account` remembers those lines, until
//   `Intake.reset_line` brings back the last that's left out.
import ../books/account { AccountId }
import ./doubt { LineId, Verdict }
import ./entry { Entry, Stated }
import ./numbers { is_account_number }
import ./tally { Tally }

// All that a repeat has in common with its original.
data Contents { number: Text, name: Text, stated: Stated }

fn Contents.of(entry: Entry) -> Contents {
  Contents { number: entry.id.number, name: entry.id.name, stated: entry.stated }
}

// `left_out` is for a line that would be an account otherwise.
pub type Standing = account | left_out | repeat(line: Int) | subtotal

// `first_lines` has where each account and each subtotal was first seen.
type Ledger { accounts: Tally = Tally(), first_lines: Map<Contents, Int> = Map() }
  claim every entry in @accounts.entries { @first_lines.has(Contents.of(entry)) }

fn Ledger.standing_of(self, entry: Entry) -> Standing {
  if entry.stated.is_zero() { return :account }
  if @first_lines.get(Contents.of(entry)) is some(line) { return :repeat(line) }
  if is_account_number(entry.id.number) { return :account }
  if @accounts.has_subtotal(entry.stated) { :subtotal } else { :account }
}

// In a sheet that's pasted twice, the accounts above the second copy of a subtotal aren't counted,
// so it can only be known as a repeat. That's why a subtotal's line is recorded too.
fn Ledger.record(edit self, entry: Entry, standing: Standing) {
  if standing is :account | :subtotal {
    _ = @first_lines.get_or_insert(Contents.of(entry), entry.line)
  }

  if standing == :account { @accounts.add(entry) }
}

// `as_pasted` is none for as long as it would be the same as `counted`, which saves adding up most
// sheets twice. `namesakes` has how many accounts there are of each number and name.
pub type Count {
  counted: Ledger = Ledger {},
  as_pasted: Ledger? = none,
  namesakes: Map<AccountId, Int> = Map(),
  uncovered_earlier: Set<LineId>,
  pub readonly uncovered_now: List<LineId> = [],
}

pub fn Count.new(uncovered_earlier: Set<LineId>) -> Count { Count { uncovered_earlier } }

pub spec fn Count.accounts(self) -> [Entry] { @counted.accounts.entries }

// The id for the next account of this number and name.
pub fn Count.next_id(self, namesake: AccountId) -> AccountId {
  AccountId { ..namesake, repeat: @namesakes.get(namesake) else 0 }
}

pub fn Count.adds_up_to(self, total: Stated) -> Bool { @counted.accounts.adds_up_to(total) }

// What a line is, and what it would be if no line were left out.
pub data Finding { standing: Standing, as_pasted: Standing }

pub fn Count.judge(self, entry: Entry, line: LineId, verdict: Verdict?) -> Finding {
  if verdict == :count { return Finding { standing: :account, as_pasted: :account } }

  as_counted = @counted.standing_of(entry)
  as_pasted = @as_pasted?.standing_of(entry) else as_counted
  standing: Standing = match as_counted {
    :account if as_pasted == :subtotal or @uncovered_earlier.has(line) => :subtotal
    :account if verdict == :leave_out => :left_out
    else => as_counted
  }

  Finding { standing, as_pasted }
}

pub fn Count.record(edit self, entry: Entry, line: LineId, finding: Finding) {
  if @as_pasted is none and finding.standing != finding.as_pasted { @as_pasted = @counted }
  if edit @as_pasted is some(ledger) { ledger.record(entry, finding.as_pasted) }
  @counted.record(entry, finding.standing)

  if finding.standing == :account {
    @namesakes[AccountId { ..entry.id, repeat: 0 }] = entry.id.repeat + 1
  } else if finding.standing == :subtotal and finding.as_pasted != :subtotal {
    @uncovered_now.push(line)
  }
}
