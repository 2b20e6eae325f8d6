import test_tabs
import ./reading/helpers { pasted, sheet_of }
import ./views/helpers as page

test "an old client keeps its swapped sides, and its confirmation unless an account's id changes" {
  first = each("Cash", "1000 Cash")
  var intake = pasted("{first},1\n1099 Office help,5\nRent,9")
  intake.set_side(AccountId { number: "1099", name: "Office help" }, :credit)
  intake.confirm(:natural)
  upgrade_ids(edit intake)
  entries = sheet_of(intake).entries()
  expect entries.map(entry => intake.sides.get(entry.id)) == [none, some(:credit), none]
  expect (intake.convention is none) == (first == "Cash")
}

// The first "Other" is now doubted, and "1099" is no longer a number.
const saved_with_old_ids = `
  {"intake":{"book":{},"convention":"negative_credits",
  "source":{"text":"Cash,100\nRent,7\nOther,107\nOther,9\n1099 Office help,5"},
  "by_hand":[
    [{"number":"","name":"Other"},{"split":{"shares":[{"category":"other_assets","percent":100}]}}],
    [{"number":"","name":"Other","repeat":1},{"split":{"shares":[{"category":"travel","percent":100}]}}],
    [{"number":"1099","name":"Office help"},{"split":{"shares":[{"category":"payroll","percent":100}]}}]
  ]}}
  `

test "decisions that an earlier version saved stay with their own accounts" with test_tabs {
  set_time_limit(120s)
  tab = page.open_saved(saved_with_old_ids)
  tab.click("Count line 3")
  tab.reload()
  expect page.column(page.confirm_signs(tab), "Accounts", 4)[2..]
    == ["Other assets", "Travel and vehicles", "Payroll and benefits"]
}
