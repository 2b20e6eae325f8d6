# Reviews

## 2027-01-08, at 793726c

Two bugs, both in reading a sheet. Everything below was seen in the built page, in Chromium.

### Bug 1: beside a Notes column, 1,200.00 is read as 1.00, and nothing is asked

Paste this, confirm the signs and go to the Export step.

    Account,Balance,Notes
    Checking,1,200.00
    Savings,300.00,per statement
    Rent,100.00,monthly
    Sales,-1,200.00
    Capital,-400.00,from owner

- **The right answer:** cash of 1,500.00 and revenue of 1,200.00, or else a doubt about lines 2 and 5. SPEC.md says that every cent of every account lands in a category. Without the notes, the page does doubt both lines: "Its amount may have been cut in two".
- **What it did:** it doubted no line and asked about no column. It gave **cash of 301.00 and revenue of 1.00**, with totals of 401.00 and "In balance: debits equal credits".

It happens with two columns too. Under `Account,Debit,Credit,Notes`, where the other lines have notes, `Sales,,1,300.00` gives revenue of 1.00.

### Bug 2: a first account of 2000 is dropped if its memo is "Opening balance"

    Account,Memo,Debit,Credit
    Checking,Opening balance,2000,
    Rent,January,500,
    Capital,Owner,,2000
    Sales,January,,500

- **The right answer:** four accounts, with cash of 2,000.00, in balance. Line 1 has the headings, and line 2 is an account like the others. With 2100 in place of both 2000s, the page gets it right.
- **What it did:** it found three accounts and doubted nothing. Line 2 is shown as "Heading, or no balance", with no button to count it. The export has **no cash**, and says "Out of balance: credits exceed debits by 2,000.00" of a client who balances.

It can also hide an imbalance, which SPEC.md rules out. Under the same headings, `Petty cash,Opening balance,2000, / Checking,Per bank,500, / Sales,January,,500` is out by 2,000, and exports as "In balance". A last column headed Notes loses the line too. README.md's limit about "Ledger account, 2026" is for a line that could be either, and these can't be the headings.

### For the owner to decide

These follow the rules as they're written, but could hurt a user. " / " separates lines. The limits that you've already accepted aren't repeated.

1. **A subtotal above its accounts is counted with them.** Under `Account,Debit,Credit`, the lines `Cash and bank,300.00, / Checking,100.00, / Savings,200.00, / Revenue,,300.00 / Product sales,,120.00 / Service revenue,,180.00` give cash and revenue of 600.00 each, "In balance", with nothing asked. Indenting the accounts makes no difference. Should a line that's the sum of those just below it be doubted too?
2. **So is a subtotal that has a number.** `1099,Cash and bank` and `4099,Revenue`, each under its two accounts, double those figures in the same way.
3. **The starting ranges place an account against its name or its balance.** `1001,Stock` lands in Cash. A debit of 400.00 in `4210,Miete` (rent) is netted against Revenue, with only the remark about netting to show for it.
4. **A keyword rule that moves negatives is never held back for its balance.** With no numbers, a credit in "Cash tips received" lands in Bank overdraft, and a debit in "Sales tax expense" in Taxes receivable.
5. **A corrected copy that's pasted below the first is added to it.** `Checking,100.00 / Sales,-100.00 / Checking,110.00 / Sales,-110.00` gives 210.00 each, "In balance".
6. **A column of whole amounts can pass for account numbers.** Under `Account,Per GL,Adjusted`, with no negative amounts, the page uses Adjusted without asking.
7. **Currencies are added together.** $100.00 and €100.00 give cash of 200.00, with no remark.
8. **A numbered line with a slip in its separator is dropped without a doubt.** Among lines such as `1000,Checking,900.00,`, both `6000,Rent;100.00` and `6000,Rent 100` are taken for headings. Only the imbalance shows it.
9. **A picker in a form can save the old category.** Edit Sales, type "Other incme" and press Enter. The form closes, and Sales is mapped by hand to Revenue. The same happens with "Other income", Tab and Map by hand.
10. **Whole units can unbalance a balanced client.** `Checking,0.50, / Rent,0.50, / Sales,,1.00` says "Out of balance: debits exceed credits by 1", as the ticket asks. No remark says that the client balances to the cent.
11. **Saved work that's damaged opens as a blank page, with no notice.** The firm's chart is then back to the standard one. I had to damage it by hand to see this.

### What else I tried, and found right

- **The proved rules, in the page.** Twelve drawn clients of 250 accounts, with splits of up to six shares, negatives that move, and amounts up to 999,999,999,999.99. The Balances CSV, the Trail CSV and the whole units all matched a separate model.
- **Whole units:** halves, figures that round to 0, imbalances that rounding cancels or turns round, and a second tab.
- **Pickers:** whole codes and names, a code that's another category's name, case and spaces, a pointer resting on the list, and short windows.
- **About 60 odd sheets,** with quotes, ditto marks, aligned columns, marks, shifted cells and accounting programs' layouts.
- **Doing things twice:** double clicks on the steps' buttons, a tie, a doubt and a picker, and Enter twice.
- **The chart:** odd codes and names through a download and back, a firm file opened and undone, and one cut short.
- **Size:** 21,000 accounts in 0.9 MB, 16,384 columns, and 65,000 empty rows. No step took over 5 seconds. When the browser's storage is full, the page says that it couldn't save.
