import ../intake { Intake }
import ../mapping/rules { Treatment }
import ./helpers { pasted, sheet_of }

fn decided_about(text: Str) -> Intake {
  var intake = pasted(text)
  intake.map_by_hand([AccountId { number: "", name: "Other" }], Treatment.all_to(:other_assets))
  intake
}

fn lines_mapped_by_hand(intake: Intake) -> List<Int> {
  entries = sheet_of(intake).entries()
  entries.filter(entry => intake.by_hand.has(entry.id)).map(entry => entry.line)
}

test "a decision outlasts its account's absence" {
  var intake = decided_about("Cash,1\nOther,5")
  intake.set_text(each("", "Cash,1", "Cash,1\nOthe,5"))
  intake.set_text("Cash,1\nRent,2\nOther,{each(5, 6)}")
  expect lines_mapped_by_hand(intake) == [3]
}

test "a decision outlasts a sheet that's pasted twice" {
  var intake = decided_about("Cash,1\nOther,5")
  intake.set_text("Cash,1\nOther,5\nCash,1\nOther,5")
  expect lines_mapped_by_hand(intake) == [2]
  intake.set_text("Cash,1\nOther,5")
  expect lines_mapped_by_hand(intake) == [2]
}

test "a decision goes to no account that may be another, and comes back with its own line" {
  var intake = decided_about("Cash,1\nOther,5\nOther,7")
  intake.set_text(each("Cash,1\nOther,8", "Cash,1\nOther,7", "Cash,1\nOther,2\nOther,3\nOther,4"))
  expect lines_mapped_by_hand(intake) == []
  intake.set_text("Cash,1\nOther,7\nOther,5")
  expect lines_mapped_by_hand(intake) == [3]
}

test "an account that's being retyped doesn't take the decision of one that was deleted" {
  var intake = decided_about("Cash,1\nOther,5\nOther,7")
  for rest in ["Other,\nOther,7", "Other,7", "Other,", "Other,12"] {
    intake.set_text("Cash,1\n{rest}")
  }

  expect lines_mapped_by_hand(intake) == []
}

test "a saved decision with no line is kept for when its account comes back" {
  var intake = decided_about("Cash,1")
  intake.set_text("Cash,2")
  intake.set_text("Cash,2\nOther,5")
  expect lines_mapped_by_hand(intake) == [2]
}

test "a decision outlasts a change to whether its name's digits are a number" {
  var intake = pasted("Cash,1\n1099 Office help,5\nRent,9")
  id = AccountId { number: "", name: "1099 Office help" }
  intake.map_by_hand([id], Treatment.all_to(:payroll))
  for first in ["1000 Cash", "Cash"] {
    intake.set_text("{first},1\n1099 Office help,5\nRent,9")
    expect lines_mapped_by_hand(intake) == [2]
  }
}
