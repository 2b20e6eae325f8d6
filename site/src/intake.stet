// All that the accountant has entered for one client. Everything else is worked out from this.
import json { Json }
import ./books/account { AccountId }
import ./books/category { Successors }
import ./books/money { Side }
import ./line_endings { with_plain_line_endings }
import ./mapping/rule_book { RuleBook }
import ./mapping/rules { Treatment }
import ./reading/choice { Answer }
import ./reading/columns { whole_columns }
import ./reading/doubt { LineId, Verdict }
import ./reading/grid { Grid }
import ./reading/layout { Balances, Layout }
import ./reading/layout_guess { guess_layout }
import ./reading/refiling { FiledLine, Refiling, filed_lines }
import ./reading/rows { Separator }
import ./reading/separator_guess { guess_separator }
import ./reading/sheet { Sheet, read_sheet }
import ./reading/signs { Convention, Trial }

// The pasted text, and how the accountant has said to read it. `uncovered_subtotals` has those
// that the sheet had whenever an account was left out, as counting.stet explains.
pub data Source {
  text: Text = "",
  chosen_layout: Layout? = none,
  verdicts: Map<LineId, Verdict> = Map(),
  answer: Answer? = none,
  uncovered_subtotals: Set<LineId> = Set(),
}

pub Source is Json { uncovered_subtotals as "kept_subtotals" }

pub fn Source.layout(self) -> Layout {
  claim @chosen_layout is none or @chosen_layout == result

  if @chosen_layout is some(chosen) { return chosen }
  lines = @text.lines()
  grid = Grid(lines, guess_separator(lines))
  answer = @answer else return guess_layout(grid)
  fits = answer.fits(whole_columns(grid, @verdicts))
  guess_layout(grid, chosen: if fits { answer.balances } else { none })
}

pub fn Source.grid(self, separator: Separator) -> Grid { Grid(@text.lines(), separator) }

pub fn Source.sheet(self, layout: Layout) -> Sheet {
  read_sheet(@grid(layout.separator), layout, @verdicts, @uncovered_subtotals)
}

fn Source.filed_lines(self) -> List<FiledLine> {
  layout = @layout()
  filed_lines(@sheet(layout), layout)
}

// `convention` is none until it's confirmed, and again whenever the source changes. `picked` is one
// that the accountant prefers to the page's guess. `checks_numbers` is off for a client whose
// account numbers don't suggest the usual sections. `in_whole_units` is on if the balances are to
// be rounded. `departed` has lines that were decided about, and are no longer on the sheet.
pub type Intake {
  pub book: RuleBook,
  pub client: Text = "",
  pub readonly source: Source = Source {},
  pub readonly picked: Convention? = none,
  pub readonly convention: Convention? = none,
  pub readonly sides: Map<AccountId, Side> = Map(),
  pub by_hand: Map<AccountId, Treatment> = Map(),
  pub checks_numbers: Bool = true,
  pub readonly in_whole_units: Bool = false,
  departed: List<FiledLine> = [],
}
  // Any change to the sheet, or to how it's read, means confirming the signs again.
  claim every method except [confirm] {
    @convention is none
      or (@source, @picked, @convention, @sides) == old (@source, @picked, @convention, @sides)
  }
  // Only the accountant changes a layout that was set by hand, and no edit of the sheet does.
  claim every pub method except [set_layout, guess_again, choose] {
    @source.chosen_layout == old @source.chosen_layout
  }

pub Intake is Json

pub fn Intake.new(take book: RuleBook, client: Str = "", text: Str = "") -> Intake {
  claim result.convention is none and result.checks_numbers and result.by_hand.is_empty()
  claim not result.in_whole_units and result.source.chosen_layout is none

  Intake { book, client, source: Source { text } }
}

// Every change to the source comes through here, so that each decision follows its own account.
fn Intake.set_source(edit self, take source: Source) {
  claim @convention is none

  decided = Set.of(@by_hand.keys() + @sides.keys())
  if decided.size > 0 {
    refiling = Refiling.of(@source.filed_lines(), @departed, source.filed_lines(), decided)
    @refile(refiling)
    @departed = refiling.departed
  }

  @source = source
  @convention = none
}

// Moves each decision to its account's new id.
pub fn Intake.refile(edit self, refiling: Refiling) {
  @by_hand = refiling.apply(@by_hand)
  @sides = refiling.apply(@sides)
  @convention = none
}

pub fn Intake.set_text(edit self, text: Str) {
  plain = with_plain_line_endings(text)
  if plain != @source.text { @set_source(Source { ..@source, text: plain }) }
}

pub fn Intake.set_layout(edit self, layout: Layout) {
  @set_source(Source { ..@source, chosen_layout: layout })
}

pub fn Intake.guess_again(edit self) { @set_source(Source { ..@source, chosen_layout: none }) }

// Answers which of the sheet's columns hold the balances.
pub fn Intake.choose(edit self, balances: Balances) {
  layout = @source.layout()
  answer = Answer { columns: @source.sheet(layout).whole_columns.map(it => it.id), balances }
  var source = Source { ..@source, answer }

  // A layout that was set by hand keeps all but its amounts and their marks.
  if edit source.chosen_layout is some(by_hand) and layout.balances() != balances {
    for column, role in guess_layout(@source.grid(layout.separator), chosen: balances).roles {
      if role.is_amount or role == :mark { by_hand.assign(column, role) }
    }
  }

  @set_source(source)
}

pub fn Intake.withdraw_answer(edit self) { @set_source(Source { ..@source, answer: none }) }

// This changes what the lines below add up to, so the subtotals that are uncovered now have to be
// remembered. `sheet` is how the source reads now, which is slow to work out.
pub fn Intake.leave_out_account(edit self, line: LineId, sheet: Sheet) {
  var source = @source
  source.verdicts[line] = :leave_out
  for id in sheet.uncovered_subtotals { source.uncovered_subtotals.add(id) }
  @set_source(source)
}

// A line that's doubted isn't added up, so leaving it out can't end another's doubt.
pub fn Intake.answer_doubts(edit self, lines: [LineId], verdict: Verdict) {
  var source = @source
  for line in lines { source.verdicts[line] = verdict }
  @set_source(source)
}

// Takes back either kind of verdict. Once no line is left out, no subtotal is uncovered.
pub fn Intake.reset_line(edit self, line: LineId) {
  var source = @source
  _ = source.verdicts.swap_remove(line)
  if not source.verdicts.any((_, given) => given == :leave_out) {
    source.uncovered_subtotals.clear()
  }

  @set_source(source)
}

pub fn Intake.pick(edit self, convention: Convention) {
  @picked = convention
  @convention = none
}

pub fn Intake.set_side(edit self, id: AccountId, side: Side) {
  @sides[id] = side
  @pick(:natural)
}

pub fn Intake.confirm(edit self, convention: Convention) {
  claim identical(self, Intake { ..old self, convention })

  @convention = convention
}

// A confirmation only counts if it could apply to the sheet, as one of `trials`. One that an
// earlier version of the page saved may be for other columns than this version finds.
pub fn Intake.confirmed_among(self, trials: [Trial]) -> Convention? {
  claim result == if trials.any(it => it.convention == @convention) { @convention } else { none }

  trials.first_where(trial => trial.convention == @convention)?.convention
}

// The convention to read the sheet by. `trials` has those that could apply, the likeliest first.
pub fn Intake.convention_among(self, trials: [Trial]) -> Convention {
  claim trials.any(trial => trial.convention == result)
  claim if @confirmed_among(trials) is some(confirmed) { result == confirmed }

  if @confirmed_among(trials) is some(confirmed) { return confirmed }
  trials.first_where(trial => trial.convention == @picked)?.convention else trials[0].convention
}

// With none, the accounts go back to the rules.
pub fn Intake.map_by_hand(edit self, ids: [AccountId], treatment: read Treatment?) {
  for id in ids {
    if treatment is some(chosen) { @by_hand[id] = chosen } else { _ = @by_hand.swap_remove(id) }
  }
}

// No mapping changes, and the signs stay confirmed.
pub fn Intake.set_whole_units(edit self, is_on: Bool) {
  claim identical(self, Intake { ..old self, in_whole_units: is_on })

  @in_whole_units = is_on
}

// Only the mappings change, so the signs stay confirmed.
pub fn Intake.follow(edit self, successors: Successors) {
  claim identical(self, Intake {
    ..old self,
    book: old @book.following(successors),
    by_hand: @by_hand,
  })

  claim every id: AccountId {
    @by_hand.get(id) == (old @by_hand).get(id).map(treatment => treatment.following(successors))
  }

  @book = @book.following(successors)
  for _, edit treatment in @by_hand { treatment = treatment.following(successors) }
}
