import ./helpers { cut }

test "commas inside amounts and names aren't taken for the separator" {
  text = each(
    "Smith, J\t1,200.50\nCash\t3,000.00",
    "Smith, J;1,200.50\r\nCash;3,000.00\r\n",
    "Smith, J | 1,200.50\nCash | 3,000.00",
    "Smith, J   1,200.50\nCash       3,000.00",
    "Smith, J 1,200.50\nCash 3,000.00",
    "\"Smith, J\", \"1,200.50\"\nCash,\"3,000.00\"",
  )
  expect cut(text) == ["Smith, J/1,200.50", "Cash/3,000.00"]
}

test "commas are the separator with or without spaces after them" {
  expect cut(each("1000,Petty cash,5.00", "1000, Petty cash, 5.00")) == ["1000/Petty cash/5.00"]
}

test "a dated title and dated headings don't make single spaces the separator of a short sheet" {
  sheet = "Trial balance as at 31 March 2026\nAccount;Balance 2026\nMain bank;5.00\nSales;-5.00"
  expect cut(sheet.replace(";", each("\t", ",", "      ")))[2..]
    == ["Main bank/5.00", "Sales/-5.00"]
}

test "a total with no name doesn't make its decimal comma the separator of a short sheet" {
  sheet = "Account;Balance\nContractors;2,00\n;2,00".replace(";", each(";", "\t", "|"))
  expect cut(sheet) == ["Account/Balance", "Contractors/2,00", "/2,00"]
}

test "commas that part the headings win over whatever else is in the cells" {
  note = each("Dec 2026", "Dec  2026", "Dec; 2026", "Dec | 2026")
  sheet = "Account,Balance,Period\nAssets\nCash,9.00,{note}\nIncome\nSales,-9.00,{note}"
  expect cut(sheet.replace(",", each(",", ", ", ",   ")))[2] == "Cash/9.00/{note}"
}

test "under plain headings, a comma between digits parts a name from its amount" {
  expect cut("Account,Balance\nTill 1,200.00\nTill 2,300.00")[1..]
    == ["Till 1/200.00", "Till 2/300.00"]
}

test "a title and a heading that end in years don't have two accounts cut at single spaces" {
  sheet = "At March 31, 2026\nAccount;Balance 2026\nBank;Dr 14.92\nSale;Cr 14.92"
  expect cut(sheet.replace(";", each("\t", ";", " | ", ",", "        ")))[2..]
    == ["Bank/Dr 14.92", "Sale/Cr 14.92"]
}
