// The same drawn clients through the real page, which is what checks how results.stet is wired.
import json
import random
import test_tabs { open_blank_tab }
import ../views/helpers
import ./accountant { confirm_signs, draw_client, left_out_of, paste_and_answer }
import ./read_back { Expected, decide_by_hand, draw_mappings }

with test_tabs

test "the page's own downloads for a saved client read back as the plain model says" {
  set_time_limit(120s)
  var rng = random.new(each(0..12))
  client = draw_client(edit rng)
  var intake = paste_and_answer(client)
  confirm_signs(edit intake, client)
  mappings = draw_mappings(edit rng, edit intake, client)
  decide_by_hand(edit intake, mappings)

  // This takes back the confirmation, so that the page has to ask for it.
  intake.pick(intake.convention else panic("it was just confirmed"))
  tab = open_blank_tab()
  tab.store(:local, "workspace", "\{\"intake\":{json.encode(intake)}}")
  tab.visit("/")
  expect tab.is_disabled("Export")
  helpers.confirm_signs(tab)
  for button in [
    "See the balances", "Balances CSV", "Trail CSV", "Workpaper", "Copy the balances",
  ] {
    tab.click(button)
  }

  expected = Expected(client, mappings, left_out_of(intake))
  files = tab.downloads().map(file => Text(file.text().trim_prefix("\u{feff}")))
  expected.check_balances(files[0])
  expected.check_trail(files[1])
  expected.check_workpaper(files[2])
  expected.check_balances(tab.copied() else "", separator: '\t')

  for button in ["Whole units", "Balances CSV", "Trail CSV", "Workpaper", "Copy the balances"] {
    tab.click(button)
  }

  rounded = tab.downloads()[3..].map(file => Text(file.text().trim_prefix("\u{feff}")))
  expected.check_whole_units(rounded[0])
  expected.check_whole_units(tab.copied() else "", separator: '\t')
  expect rounded[1..] == files[1..]
}
