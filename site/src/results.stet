// What follows from the current intake. Each stage reads only the part that it needs, so that
// changing a rule doesn't read the sheet again.
import ./books/money { Precision, Totals }
import ./exports/report { Origin, Report }
import ./mapping/placement { place_all }
import ./reading/choice { Choice }
import ./reading/signs { try_conventions }
import ./workspace

pub live source = workspace.current.source
pub live pasted_lines = @source.text.lines().map(line => Text(line))
pub live layout = @source.layout()
pub live sheet = @source.sheet(@layout)
pub live choice = Choice.of(@sheet, @layout, @source.answer)
pub live entries = @sheet.entries()
pub live doubtful_lines = @sheet.doubtful_lines()

// What stops the sheet from being used, if anything does.
pub live obstacle: Text? = if @choice == :open {
  "Choose the columns that hold the balances first."
} else if not @doubtful_lines.is_empty() {
  "{@doubtful_lines.size.with_noun("line needs", "lines need")} a look first."
} else if @source.text.is_blank() {
  "Nothing is pasted yet."
} else if @entries.is_empty() {
  "No accounts were found. Check the separator and the columns."
} else {
  none
}

live sides = workspace.current.sides
pub live trials = try_conventions(@entries, @layout.has_two_columns(), @sides)
pub live confirmed = workspace.current.confirmed_among(@trials)
pub live convention = workspace.current.convention_among(@trials)
pub live accounts = @convention.accounts(@entries, @sides)
pub live client_totals = Totals.of(@accounts.map(account => account.balance))

pub live chart = workspace.chart
pub live rules = workspace.current.book.rules
pub live by_hand = workspace.current.by_hand
pub live checks_numbers = workspace.current.checks_numbers

pub live placements =
  place_all(@accounts, @rules, @by_hand, @chart, checks_numbers: @checks_numbers)

pub live waiting = @placements.filter(placement => placement.is_waiting())

live origin = Origin {
  client: workspace.current.client,
  choice: @choice,
  convention: @confirmed,
  lines: @sheet.lines,
}

pub live finished = Report.of(@origin, @placements, @chart)
pub live precision: Precision = if workspace.current.in_whole_units { :whole_units } else { :cents }
