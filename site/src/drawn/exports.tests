import random
import ../books/chart { Chart }
import ../exports/report { Origin, Report }
import ../exports/spreadsheets
import ../exports/workpaper { workpaper }
import ../intake { Intake }
import ../mapping/placement { Placement, place_all }
import ../reading/helpers { choice_of, sheet_of }
import ./accountant { accounts_of, confirm_signs, draw_client, left_out_of, paste_and_answer }
import ./read_back { Expected, decide_by_hand, draw_mappings }

pub fn placements_of(intake: Intake, chart: Chart = Chart.standard()) -> List<Placement> {
  place_all(
    accounts_of(intake),
    intake.book.rules,
    intake.by_hand,
    chart,
    checks_numbers: intake.checks_numbers,
  )
}

pub fn report_of(intake: Intake, chart: Chart = Chart.standard()) -> Report? {
  lines = sheet_of(intake).lines
  origin = Origin { client: "", choice: choice_of(intake), convention: intake.convention, lines }
  Report.of(origin, placements_of(intake, chart: chart), chart)
}

test "every export of a drawn sheet, under drawn rules, reads back as the plain model says" (
  seed: u32,
) {
  var rng = random.new(seed)
  client = draw_client(edit rng)
  var intake = paste_and_answer(client)
  confirm_signs(edit intake, client)
  mappings = draw_mappings(edit rng, edit intake, client)
  expect placements_of(intake).map(it => it.is_waiting()) == mappings.map(it => it.waited)
  expect (report_of(intake) is none) == mappings.any(it => it.waited)

  decide_by_hand(edit intake, mappings)
  finished = report_of(intake) else panic("nothing waits")
  expected = Expected(client, mappings, left_out_of(intake))
  expected.check_balances(spreadsheets.balances(finished))
  expected.check_balances(spreadsheets.balances(finished, separator: '\t'), separator: '\t')
  expected.check_whole_units(spreadsheets.balances(finished, precision: :whole_units))
  expected.check_trail(spreadsheets.trail(finished))
  expected.check_workpaper(workpaper(finished).text())
}
