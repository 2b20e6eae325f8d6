# Reviews

## 2027-01-08, at 793726c

Two bugs, both in reading a sheet. Everything below was seen in the built page, in Chromium.

### Bug 1: beside a Notes column, 1,200.00 is read as 1.00, and nothing is asked

Paste this, confirm the signs and go to the Export step.

    Account,Balance,Notes
    Checking,1,200.00
    Savings,300.00,per statement
    Rent,100.00,monthly
    Sales,-1,200.00
    Capital,-400.00,from owner

- **The right answer:** cash of 1,500.00 and revenue of 1,200.00, or else a doubt about lines 2 and 5. SPEC.md says that every cent of every account lands in a category. Without the notes, the page does doubt both lines: "Its amount may have been cut in two".
- **What it did:** it doubted no line and asked about no column. It gave **cash of 301.00 and revenue of 1.00**, with totals of 401.00 and "In balance: debits equal credits".

It happens with two columns too. Under `Account,Debit,Credit,Notes`, where the other lines have notes, `Sales,,1,300.00` gives revenue of 1.00.

### Bug 2: a first account of 2000 is dropped if its memo is "Opening balance"

    Account,Memo,Debit,Credit
    Checking,Opening balance,2000,
    Rent,January,500,
    Capital,Owner,,2000
    Sales,January,,500

- **The right answer:** four accounts, with cash of 2,000.00, in balance. Line 1 has the headings, and line 2 is an account like the others. With 2100 in place of both 2000s, the page gets it right.
- **What it did:** it found three accounts and doubted nothing. Line 2 is shown as "Heading, or no balance", with no button to count it. The export has **no cash**, and says "Out of balance: credits exceed debits by 2,000.00" of a client who balances.

It can also hide an imbalance, which SPEC.md rules out. Under the same headings, `Petty cash,Opening balance,2000, / Checking,Per bank,500, / Sales,January,,500` is out by 2,000, and exports as "In balance". A last column headed Notes loses the line too. README.md's limit about "Ledger account, 2026" is for a line that could be either, and these can't be the headings.

### For the owner to decide

These follow the rules as they're written, but could hurt a user. " / " separates lines. The limits that you've already accepted aren't repeated.

1. **A subtotal above its accounts is counted with them.** Under `Account,Debit,Credit`, the lines `Cash and bank,300.00, / Checking,100.00, / Savings,200.00, / Revenue,,300.00 / Product sales,,120.00 / Service revenue,,180.00` give cash and revenue of 600.00 each, "In balance", with nothing asked. Indenting the accounts makes no difference. Should a line that's the sum of those just below it be doubted too?
2. **So is a subtotal that has a number.** `1099,Cash and bank` and `4099,Revenue`, each under its two accounts, double those figures in the same way.
3. **The starting ranges place an account against its name or its balance.** `1001,Stock` lands in Cash. A debit of 400.00 in `4210,Miete` (rent) is netted against Revenue, with only the remark about netting to show for it.
4. **A keyword rule that moves negatives is never held back for its balance.** With no numbers, a credit in "Cash tips received" lands in Bank overdraft, and a debit in "Sales tax expense" in Taxes receivable.
5. **A corrected copy that's pasted below the first is added to it.** `Checking,100.00 / Sales,-100.00 / Checking,110.00 / Sales,-110.00` gives 210.00 each, "In balance".
6. **A column of whole amounts can pass for account numbers.** Under `Account,Per GL,Adjusted`, with no negative amounts, the page uses Adjusted without asking.
7. **Currencies are added together.** $100.00 and €100.00 give cash of 200.00, with no remark.
8. **A numbered line with a slip in its separator is dropped without a doubt.** Among lines such as `1000,Checking,900.00,`, both `6000,Rent;100.00` and `6000,Rent 100` are taken for headings. Only the imbalance shows it.
9. **A picker in a form can save the old category.** Edit Sales, type "Other incme" and press Enter. The form closes, and Sales is mapped by hand to Revenue. The same happens with "Other income", Tab and Map by hand.
10. **Whole units can unbalance a balanced client.** `Checking,0.50, / Rent,0.50, / Sales,,1.00` says "Out of balance: debits exceed credits by 1", as the ticket asks. No remark says that the client balances to the cent.
11. **Saved work that's damaged opens as a blank page, with no notice.** The firm's chart is then back to the standard one. I had to damage it by hand to see this.

### What else I tried, and found right

- **The proved rules, in the page.** Twelve drawn clients of 250 accounts, with splits of up to six shares, negatives that move, and amounts up to 999,999,999,999.99. The Balances CSV, the Trail CSV and the whole units all matched a separate model.
- **Whole units:** halves, figures that round to 0, imbalances that rounding cancels or turns round, and a second tab.
- **Pickers:** whole codes and names, a code that's another category's name, case and spaces, a pointer resting on the list, and short windows.
- **About 60 odd sheets,** with quotes, ditto marks, aligned columns, marks, shifted cells and accounting programs' layouts.
- **Doing things twice:** double clicks on the steps' buttons, a tie, a doubt and a picker, and Enter twice.
- **The chart:** odd codes and names through a download and back, a firm file opened and undone, and one cut short.
- **Size:** 21,000 accounts in 0.9 MB, 16,384 columns, and 65,000 empty rows. No step took over 5 seconds. When the browser's storage is full, the page says that it couldn't save.

## 2027-01-08, a second review, at 0a3e8fd

Six more bugs. The code is the same as in the review above, so its two still stand. Everything below was seen in the built page, in Chromium. Unless a case says otherwise, paste the sheet, confirm the signs that are offered, and go to the Export step. " / " separates lines.

README.md calls the layout a guess, and bugs 3, 7 and 8 can be put right under How it's laid out by someone who notices. They count as bugs because the sheets are plainly headed, nothing is doubted or asked, and none of README.md's limits covers them.

### Bug 3: in a CSV whose last column ends in a number, that number is taken for every balance

    Account,Debit,Credit,Period
    Checking,900.00,,Dec 2026
    Rent,100.00,,Dec 2026
    Sales,,600.00,Dec 2026
    Capital,,400.00,Dec 2026

- **The right answer:** cash of 900.00, rent of 100.00, revenue of 600.00 and capital of 400.00, as the page gives with "Dec" for "Dec 2026". SPEC.md says that every cent of every account lands in a category.
- **What it did:** it chose Single spaces as the separator, and exported **2,026.00 for each of the four**, "In balance".

A last column of "Note 1", "Note 4" and "Note 7" gives balances of 1.00, 4.00 and 7.00. Under `Account,Balance`, the lines `Checking,1 900.00 / Sales,-1 900.00` give 900.00 each, "In balance", and `Checking,Dr 900.00 / Savings,Cr 100.00 / Sales,Cr 800.00` lose their marks, so cash is 1,000.00 for 800.00.

### Bug 4: retyping one digit throws away the layout that was set by hand

    Account,Debit,Credit
    Checking,100.000,
    Rent,50.500,
    Sales,,150.500

Set "Amounts look like" to 1,234.56, as README.md says to for such a sheet. Then put the caret after 50.500, press Backspace and type 0, which leaves the text just as it was.

- **The right answer:** cash of 100.00, rent of 50.50 and revenue of 150.50, as the page gives without those two keys. The accountant has said how to read this very text.
- **What it did:** it went back to its own guess with no notice, and exported **100,000.00, 50,500.00 and 150,500.00**, "In balance".

Emptying the field and pasting a corrected copy loses the setting too. Columns that were set by hand are lost as well: correct bug 8's sheet, type a comma at the end of it and delete that, and the memos are the names again.

### Bug 5: 1.200,- is read as minus 1,200

    Account;Debit;Credit
    Checking;1.200,-;
    Savings;300,50;
    Capital;;1.200,-
    Sales;;300,50

- **The right answer:** cash of 1,500.50 and a credit of 1,200.00 in capital, as with 1.200,00, or else a doubt about lines 2 and 4. A dash in place of the cents is a usual way to write a whole amount in German and Swiss books, and the page reads their headings, decimal commas and CHF.
- **What it did:** it exported **cash of 300.50, an overdraft of 1,200.00 and a debit of 1,200.00 in capital**, "In balance".

`CHF 1'200.–` changes sides in the same way.

### Bug 6: an account whose name is in the next column is dropped as a total

    Account,Sub-account,Debit,Credit
    Checking,,500.00,
    ,Payroll checking,500.00,
    Sales,,,500.00

- **The right answer:** cash of 1,000.00 and "Out of balance: debits exceed credits by 500.00", or else a doubt about line 3. SPEC.md says that an imbalance is never hidden. README.md only lets a line be left out unasked if it's called a total or has no name, and this one has a name. With 400.00 on that line, the page does ask.
- **What it did:** it took line 3 for "Total, which adds up", with no button to count it, and exported **cash of 500.00, "In balance"**. Neither the line nor its name is in the remarks.

With sales of 1,000.00, it invents an imbalance instead. It also happens with tabs, where a sub-account is indented by one cell.

### Bug 7: a Date column is taken for the account numbers, and its dates fall in the ranges

    Date,Account,Debit,Credit
    10/31/2026,Checking,1000.00,
    10/31/2026,Supplies,500.00,
    10/31/2026,Consulting fees,,1500.00

- **The right answer:** cash of 1,000.00, with Supplies and Consulting fees waiting, as they do once that column is set to Not used. The sheet has no account numbers, so no range should place anything.
- **What it did:** it placed all three without asking, and exported **cash of 1,500.00 and an overdraft of 1,500.00**, "In balance".

Dated 15/01/2026, Supplies and Consulting fees both land in Property and equipment. Dates also stop a subtotal from being doubted: with 12/31/2026 on each line, `Checking,1000.00, / Savings,200.00, / Cash and bank,1200.00,` give cash of 2,400.00.

### Bug 8: a Memo column is taken for the names, beside a column headed Account

    Account,Memo,Debit,Credit
    Checking,Per bank statement,1000.00,
    Rent,Paid in cash,200.00,
    Rent,Paid from savings,300.00,
    Sales,Per sales ledger,,1500.00

- **The right answer:** cash of 1,000.00 and rent of 500.00, as the page gives if the second Rent is called Utilities. README.md allows accounts of the same name.
- **What it did:** it mapped each line by its memo, and exported **cash of 1,500.00 and no rent**, "In balance".

It happens with no repeated name if Memo is the first column. A column headed "Bank name" or "Type" can win over Account too.

### More for the owner to decide

These could hurt a user, but follow the rules as written, or could fairly be read either way.

12. **One odd amount can change the scale of the others.** With tabs, in a sheet of 12,000, 3,500 and 16,750, the slip 12,50 isn't doubted, and makes them 12.00, 3.50 and 16.75. Among whole amounts such as 900 and 500, a lone 12.345 is read as 12,345.00, though README.md only warns of that "where most amounts" look so.
13. **A company code in the first column passes for the account numbers.** Under `Company,Account,Debit,Credit`, with 1000 on every line, Supplies lands in Cash and Fees in Bank overdraft, "In balance".
14. **A layout that was set by hand is kept for a different sheet of the same shape.** Swap the debit and credit columns of a sheet with no headings, and paste `Checking,700.00, / Capital,,700.00` over it. That exports an overdraft. README.md lists what a new paste keeps, but not this.
15. **A line that was left out is counted again once its text changes,** even by a space at its end, and nothing says so. And if you leave out the first of two equal lines and then delete one, the one that remains is left out.
16. **"Net sales" is counted with the lines that it nets.** With one column and no signs, `Sales,1000.00 / Sales returns,100.00 / Net sales,900.00` give revenue of 1,900.00. Only the imbalance shows it.
17. **The client's own plug is counted.** `Out of balance (check bank),,20.00` lands in Bank overdraft by its last word, and the export says "In balance". Should such a line be doubted?
18. **A sign that's set apart from its amount is lost.** With single spaces, `Savings Cr 100.00` is a debit. In aligned columns, so is `-£   100.00`, once you've chosen the Balance column. Only the imbalance shows either.
19. **An unquoted 1,200 with no cents is read as a debit of 1 and a credit of 200,** in `Checking,1,200` under `Account,Debit,Credit`. It isn't doubted.
20. **A title that says "(in thousands)" is ignored,** and no remark mentions it.
21. **Undo goes back only 100 changes.** README.md says that changes can be undone until the page is reloaded.

### What else I tried, and found right

- **The forms:** keywords typed, pasted with commas, or left without a comma before Save. Percentages with a decimal comma, three decimals or 20 digits. A range up to the largest integer, and account numbers of 20 digits.
- **Getting work back:** a split by hand through New client, Undo and a reload. Ctrl+Z in the paste field and in an open form. The browser's Back button, after another tab changed the client.
- **Two things at once:** mapping a selection after a search, and a rule's form whose category another tab removes.
- **Files:** a byte order mark, CRLF and `sep=;`, and the same file opened twice. Latin-1 and UTF-16 files change nothing.
- **Exports:** markup and formulas in the client's name and lines are escaped. The page's own CSVs, pasted back, are stopped by doubts, though the Balances CSV meets bug 3 first.
- **Size:** 10,000 accounts pasted twice, with all the repeats left out, through to the workpaper. No step took over 3 seconds.
