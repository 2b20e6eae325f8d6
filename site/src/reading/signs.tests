import ./entry { Stated }

fn entry(number: Str, name: Str, amount: Money, credit: Money = 0, mark: Side? = none) -> Entry {
  Entry { id: AccountId { number, name }, line: 1, stated: Stated { amount, credit, mark } }
}

// The likeliest convention, and the balances that it gives.
fn detect(entries: [Entry], has_two_columns: Bool = false) -> Text {
  convention = try_conventions(entries, has_two_columns, Map())[0].convention
  balances = convention.accounts(entries, Map()).map(account => "{account.balance}")
  "{convention.name}: {balances.join(" ")}"
}

test "signs that balance either way are settled by what the accounts are" {
  expect detect([entry("", "Cash", 5), entry("", "Sales", -5)]) == "negative_credits: 5.00 -5.00"
  expect detect([entry("", "Cash", -5), entry("", "Sales", 5)]) == "negative_debits: 5.00 -5.00"
}

test "a convention is found even if the sheet is out of balance" {
  expect detect([entry("100", "", -5), entry("400", "", 6)]) == "negative_debits: 5.00 -6.00"
  expect detect([entry("100", "", 5), entry("400", "", 6)]) == "natural: 5.00 -6.00"
}

test "a credit column may be positive or negative" {
  cash = entry("", "Cash", 5)
  expect detect([cash, entry("", "Sales", 1, credit: 6)], true) == "columns: 5.00 -5.00"
  expect detect([cash, entry("", "Sales", 0, credit: -5)], true) == "negative_column: 5.00 -5.00"
}

test "marks may be on one side only" {
  expect detect([entry("", "Cash", 5), entry("", "Sales", 5, mark: :credit)])
    == "marked_credits: 5.00 -5.00"
  expect detect([entry("", "Cash", 5, mark: :debit), entry("", "Sales", 5)])
    == "marked_debits: 5.00 -5.00"
}

test "a minus beside a mark may repeat it or reverse it" {
  cash = entry("", "Cash", 5, mark: :debit)
  expect detect([cash, entry("", "Sales", -5, mark: :credit)]) == "marked_credits: 5.00 -5.00"
  expect detect([cash, entry("", "Bank", -5, mark: :debit)]) == "reversible_marks: 5.00 -5.00"
}

test "by kind of account, a minus means the unusual side, except on a contra account" {
  entries = [
    entry("1000", "Bank", -1),
    entry("1590", "Accumulated depreciation", each(2, -2)),
    entry("3100", "Owner's draws", each(4, -4)),
    entry("", "Cost of sales", 7),
    entry("7000", "Interest income", 8),
  ]
  expect detect(entries) == "natural: -1.00 -2.00 4.00 7.00 -8.00"
}

test "a side that the accountant picks replaces a guess, and not what the client wrote" {
  tips = entry("", "Tips held", 5)
  expect Convention.natural.balance(tips, :credit) == -5
  expect Convention.negative_credits.balance(tips, :credit) == 5
}

test "each convention gives a plain, a negative and a marked amount the side that it says" {
  written: List<(Money, Side?)> = [(5, none), (-5, none), (5, :credit), (-5, :credit), (-5, :debit)]
  sides = Convention.all.filter(it => not it.uses_two_columns()).map(convention => {
    balances = written.map(((amount, mark)) => {
      convention.balance(entry("4000", "Sales", amount, mark: mark), none)
    })

    "{convention.name}: {balances.map(balance => side_of(balance).mark).join(" ")}"
  })

  expect sides == [
    "marked_credits: Dr Cr Cr Cr Dr",
    "marked_debits: Cr Dr Cr Cr Dr",
    "reversible_marks: Dr Cr Cr Dr Cr",
    "negative_credits: Dr Cr Cr Cr Dr",
    "negative_debits: Cr Dr Cr Cr Dr",
    "natural: Cr Dr Cr Cr Dr",
  ]
}
