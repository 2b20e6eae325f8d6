// Takes a drawn sheet through the first two steps, as an accountant who knows the truth would. They
// only answer what the page asks, and never correct its layout.
import csv
import random { Rng }
import ../books/account { Account }
import ../intake { Intake }
import ../reading/helpers { choice_of, pasted, sheet_of }
import ../reading/signs { Trial, try_conventions }
import ./books { Held, draw_accounts }
import ./sheets { Style, Written, draw_style, write }

pub data Client { accounts: List<Held>, style: Style, written: Written }

pub fn draw_client(edit rng: Rng) -> Client {
  accounts = draw_accounts(edit rng)
  style = draw_style(edit rng)
  written = write(accounts, style)
  Client { accounts, style, written }
}

pub fn Client.title(self, held: Held) -> Text {
  if @style.numbers == :absent { held.kind.name } else { "{held.kind.number} {held.kind.name}" }
}

// With no sign and no number, nothing on the sheet says that "Opening balance" is a credit.
pub fn Client.leaves_unsaid(self, held: Held) -> Bool {
  @style.signs == :natural and @style.numbers == :absent and held.kind == :capital
}

// By chance, an account can look as if its balance were on the sheet already.
fn Client.looks_counted_twice(self, position: Int) -> Bool {
  (held, above) = (@accounts[position], @accounts[..position].filter(other => other.cents != 0))
  if held.cents == 0 { return false }
  if above.any(other => other.kind == held.kind and other.cents == held.cents) { return true }

  sums = List.filled_by(max(above.size - 1, 0), i => above[i..].sum(it => @style.face_value(it)))
  @style.numbers == :absent and sums.has(@style.face_value(held))
}

// By chance, a whole amount and last year's beside it can spell one amount that has cents.
fn Client.looks_cut(self, line: Int) -> Bool {
  if @style.separator != :comma or @style.last_year != :after { return false }
  cells = csv.rows(@written.text.lines()[line - 1], ',')[0]
  column = @written.columns.max() else panic("this year has a column")
  (now, before) = (cells[column], cells[column + 1])
  if now.contains(@style.point) or now.bytes.last() is not some('0'..='9') { return false }

  number = before.cut(' ').0.trim_suffix("-")
  if @style.point == "," { return number.size == 2 and number.to_int() is not none }
  groups = number.cut('.').0.split('\'').list()
  number.has('.') and number[0].is_digit() and groups.last()?.size == 3
}

pub fn trials_of(intake: Intake) -> List<Trial> {
  try_conventions(
    sheet_of(intake).entries(),
    intake.source.layout().has_two_columns(),
    intake.sides,
  )
}

pub fn accounts_of(intake: Intake) -> List<Account> {
  intake.convention_among(trials_of(intake)).accounts(sheet_of(intake).entries(), intake.sides)
}

pub fn paste_and_answer(client: Client) -> Intake {
  var intake = pasted("")
  intake.set_text(client.written.text)
  expect (choice_of(intake) == :open) == (client.style.last_year != :absent)
  if client.style.last_year != :absent { intake.choose(client.written.balances()) }

  for i, number in client.written.lines {
    if not client.looks_counted_twice(i) and not client.looks_cut(number) { continue }
    line = sheet_of(intake).lines.first_where(it => it.row.line == number) else panic("it's there")
    if line.reading == :doubtful(:cut_amount) {
      expect client.looks_cut(number)
    } else if client.looks_counted_twice(i) {
      expect line.reading is :doubtful(:repeat(_) | :subtotal)
    } else {
      continue
    }

    intake.answer_doubts([line.id], :count)
  }

  // A title or a total may be asked about, but no other account ever is.
  for line in sheet_of(intake).doubtful_lines() {
    expect not client.written.lines.has(line.row.line)
    intake.answer_doubts([line.id], :leave_out)
  }

  intake
}

// The client's convention isn't offered if this sheet happens not to show it, as when no balance
// has a minus. The nearest one then has to do.
pub fn confirm_signs(edit intake: Intake, client: Client) {
  for i, entry in sheet_of(intake).entries() {
    held = client.accounts[i]
    if client.leaves_unsaid(held) {
      intake.set_side(entry.id, if held.cents < 0 { :credit } else { :debit })
    }
  }

  offered = trials_of(intake).map(trial => trial.convention)
  intake.confirm(match client.style.signs {
    drawn if offered.has(drawn) => drawn
    :marked_debits if not offered.has(:marked_credits) => :negative_debits
    else => if offered.has(:marked_credits) { :marked_credits } else { :negative_credits }
  })
}

// The numbers of the lines that the accountant has left out.
pub fn left_out_of(intake: Intake) -> List<Int> {
  sheet_of(intake).lines
    .filter(line => intake.source.verdicts.get(line.id) == :leave_out)
    .map(it => it.row.line)
}
