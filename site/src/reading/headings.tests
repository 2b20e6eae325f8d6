import ./grid { Grid }
import ./helpers { pasted, readings, sheet_of }
import ./separator_guess { guess_separator }

// The headings of each column but the first, with bars between the columns.
fn headings(text: Str) -> Text {
  lines = text.lines()
  over = Grid(lines, guess_separator(lines)).headings.over
  over[min(1, over.size)..].map(labels => labels.join(" ")).join("|")
}

const pairs = "Cash,130.00,,100.00,\nCapital,,130.00,,100.00\nRent,1.00,,2.00,"
const years = "Cash,130.00,100.00\nCapital,-130.00,-100.00\nRent,1.00,2.00"

test "a year heads both columns of its pair, wherever it's written" {
  sides = "Debit,Credit,Debit,Credit"
  top = each(
    ",2026,,2025,\nAccount,{sides}",
    ",,2026,,2025\nAccount,{sides}",
    "Acme,2026,,2025\nAccount,{sides}",
    "Acme\nAccount,2026,,2025,\n,{sides}\nASSETS",
  )
  expect headings("{top}\n{pairs}") == "2026 Debit|2026 Credit|2025 Debit|2025 Credit"
  expect headings("Account,{sides}\n,2026,,2025,\n{pairs}")
    == "Debit 2026|Credit 2026|Debit 2025|Credit 2025"
  expect headings(",2026,,2025,\nAccount,Cr,Dr,Cr,Dr\n{pairs}") == "2026 Cr|2026 Dr|2025 Cr|2025 Dr"
}

test "a printed report has its years centered over the pairs" {
  report = """
                    2026              2025
    Account    Debit    Credit   Debit    Credit
    -------    -----    ------   -----    ------
    Cash      130.00            100.00
    Capital             130.00            100.00
    """
  expect headings(report) == "2026 Debit|2026 Credit|2025 Debit|2025 Credit"
}

test "one of several labels lasts until the next, and a lone one doesn't" {
  expect headings(",2026,,2025,\nAccount,Opening,Closing,Opening,Closing\n{pairs}")
    == "2026 Opening|2026 Closing|2025 Opening|2025 Closing"
  expect headings(",Audited,\nAccount,2025,2026\n{years}") == "Audited 2025|2026"
}

test "headings needn't be in words that the page knows" {
  expect headings("{each(",2026,2025", "Item,2026,2025")}\n{years}") == "2026|2025"
  expect headings("Item, Now, Before\nCash, 1, 2\nCapital, -1, -2") == "Now|Before"
}

test "a title or an account is no heading" {
  expect headings("At March 31, 2026\n{each("Account", "Item")},Before,Now\n{years}")
    == "Before|Now"
  expect headings("Account,Before,Now\n{each("Till,2000,2001", "Till,?,?")}\n{years}")
    == "Before|Now"
  expect headings(each("At March 31, 2026\n{years}", "Till,2000,2010\n{years}", "Dear Sam", ""))
    == ""
}

test "a line with a name and a year is asked about below any headings" {
  headings = each("Account,Memo,Debit,Credit", ",,Debit,Credit", "Item,Memo,In,Out")
  line = each("Petty cash,Opening balance,2000,", "Ledger account,,2000,", "Till,Account,,2000")
  text = "{headings}\n{line}\nChecking,,500,\nBank,,7,\nSales,,,500".replace(",", each(",", ", "))
  expect readings(text)[1] == :doubtful(:more_headings)
  expect sheet_of(pasted(text)).entries().map(entry => entry.stated.credit) == [0, 0, 500]
}

test "a first account that could be more headings doesn't head the columns" {
  sheet = sheet_of(pasted("Account,Memo,Debit,Credit\nTill,Opening balance,2000,\nSales,May,,500"))
  expect sheet.column_tops.map(it => copy it.header_cell) == ["Account", "Memo", "Debit", "Credit"]
}

test "a second line of headings that could be an account is asked about on every page" {
  page = "Account,Balance,Balance\nName,2026,2025\nCash,5,4\n"
  expect readings(page.repeat(2)).count(it => it == :doubtful(:more_headings)) == 2
  expect sheet_of(pasted(page)).whole_columns.map(it => it.id.heading())[1..]
    == ["Balance 2026", "Balance 2025"]
}

test "headings with years aren't asked about for having a title or a label above them" {
  top = each(
    "At March 31, 2026\nKonto,2026",
    "Acme, Inc.\nAs at March 31, 2026\n,Debit,Credit",
    "Client,Acme\nYear ended,2026\nAccount,2026",
    ",Audited,Draft\nAccount,2025,2026",
    ",Closing,Opening\nAccount,2026,2025",
    "Account,Debit,Credit\n,Debit 2026,Credit 2026",
    "Account,2026\nAccount,2026",
  )
  expect sheet_of(pasted("{top}\nCash,5\nRent,2\nSales,-9")).lines
      .count(it => it.reading != :no_amount)
    == 3
}
