// The same drawn clients through the real page, which is what checks how results.stet is wired.
import json
import random
import test_tabs
import ../views/helpers { export_all, open_saved }
import ./accountant { confirm_signs, draw_client, left_out_of, paste_and_answer }
import ./read_back { Expected, decide_by_hand, draw_mappings }

with test_tabs

test "the page's own downloads for a saved client read back as the plain model says" {
  set_time_limit(120s)
  var rng = random.new(each(0..12))
  client = draw_client(edit rng)
  var intake = paste_and_answer(client)
  confirm_signs(edit intake, client)
  mappings = draw_mappings(edit rng, edit intake, client)
  decide_by_hand(edit intake, mappings)

  // This takes back the confirmation, so that the page has to ask for it.
  intake.pick(intake.convention else panic("it was just confirmed"))
  tab = open_saved("\{\"intake\":{json.encode(intake)}}")
  expect tab.is_disabled("Export")
  helpers.confirm_signs(tab).click("See the balances")

  expected = Expected(client, mappings, left_out_of(intake))
  exact = export_all(tab)
  expected.check_balances(exact.balances)
  expected.check_trail(exact.trail)
  expected.check_workpaper(exact.workpaper)
  expected.check_balances(exact.copied, separator: '\t')

  tab.click("Whole units")
  rounded = export_all(tab)
  expected.check_whole_units(rounded.balances)
  expected.check_whole_units(rounded.copied, separator: '\t')
  expect rounded.trail == exact.trail and rounded.workpaper == exact.workpaper
}
