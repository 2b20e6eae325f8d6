import ./helpers { after_two_accounts, last_reading }

test "a total is only left out by itself if it adds up" {
  expect after_two_accounts(
    each("Total,,70,50", ",Totals,70,50", ",,70,50", ",Net total,20,", ",Total sales,,50")
  ) == :total
  expect after_two_accounts(each(",Total,70,70", ",Total,80,60", ",Total Wine,12,"))
    == :doubtful(:wrong_total)
  expect after_two_accounts(",,3,") == :doubtful(:unnamed)
  expect after_two_accounts("4999,Total sales,,50") == :doubtful(:numbered_total)
  expect after_two_accounts(each("2100,Total fuel card,,20", "4999,Subtotal,0,0"))
    == :doubtful(:wrong_total)
}

test "a line that adds up is asked about if it has words in any column, unless they say total" {
  (before, after) = each(("WORDS", ""), ("", "WORDS"))
  sheet =
    "Account;Sub;Balance;Notes\nCash;Till;5;Counted\nSales;;-8;\nRent;;3;\n;{before};3;{after}"
  expect last_reading(sheet.replace("WORDS", each("Van", "401k", "Dec 2026", "Credit", "USD")))
    == :doubtful(:name_elsewhere)
  expect last_reading(sheet.replace("WORDS", each("", "Total", "Subtotal rent", "$", "---")))
    == :total
}

test "a nameless total can have the marks and the currency that the accounts have" {
  sheet = "Account;Balance;Dr/Cr;Currency\nCash;5;;USD\nSales;8;Cr;USD\nRent;2;;USD\n;1;Cr;USD"
  expect last_reading(sheet) == :total
}
