import test_tabs
import ./helpers { paste }

with test_tabs

const movements = """
  Account,Initial Balance,Debit,Credit,End Balance
  Cash,100.00,50.00,20.00,130.00
  Capital,-100.00,0.00,0.00,-100.00
  Sales,0.00,0.00,50.00,-50.00
  Rent,0.00,20.00,0.00,20.00
  """

const years_above = """
  ,2026,,2025,
  Account,Debit,Credit,Debit,Credit
  Cash,130.00,,100.00,
  Capital,,100.00,,60.00
  Sales,,50.00,,70.00
  Rent,20.00,,30.00,
  """

const years_beside = """
  No,Account,Debit 2026,Credit 2026,Debit 2025,Credit 2025
  1000,Cash,130.00,,100.00,
  3000,Capital,,100.00,,60.00
  4000,Sales,,50.00,,70.00
  6000,Rent,20.00,,30.00,
  """

test "the signs stay closed while a sheet has more than one set of amounts" {
  tab = paste(each(movements, years_above, years_beside))
  expect tab.is_disabled("Check the signs") and tab.is_disabled("Signs")
}
