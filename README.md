# Client Ledger Mapper

A web page that turns a new client's trial balance into the firm's standard categories, to the cent, with a trail from each figure back to the client's lines. It has no server, and saves its work in the browser. It's written in Stet, whose pages are experimental, and has only been tried in Chromium.

    stet run --watch    # serves the page
    stet test           # runs the tests, which need Node 22.15 or later and Chromium
    stet prove          # proves the claims
    stet release        # writes the site to site/dist

## Using it

Three sample clients are on the first screen.

1. **Paste** the sheet as it came, or drop a CSV file. The page guesses its columns, shows what it took each line for, and asks about the lines that it doubts. If there's more than one set of amounts, it asks which to use.
2. **Confirm the signs.** Each way of writing credits that could apply is shown with the totals that it gives: two columns, a minus or parentheses, Dr and Cr marks, or just the kind of account.
3. **Map** the accounts by number range, by keyword or by hand. Any mapping can split a balance by percentage, or send it elsewhere when it's negative.
4. **Export** the balances and the trail as CSV, or as one HTML workpaper whose figures link to the client's lines. The Flow tab draws where each account went.

Changes can be undone until the page is reloaded, or another tab changes the client.

## Which columns hold the balances

When a sheet has a column of amounts besides the account numbers and the column or pair that the page would use, the page asks which holds the balances. The signs stay closed until you tick one column, or a debit and a credit, and press Use these columns. A sheet with just one balance column, or one pair, gets no question.

- The question shows each column's headings, including a row of years above them, and a few amounts. "Debit 2026" is a heading.
- The answer is saved, and can be undone or changed. It outlasts a correction to an amount. It's asked again when the columns or their headings change, and counts again if they're changed back.
- Giving the amounts to other columns under How it's laid out opens the question again, with those ticked.
- Where there was a choice, every export names the columns that were used, by position and heading.
- A column is one of amounts if at least half of its first 100 different values are amounts, rounded or not.
- Two columns are one pair if they're headed as debits and credits. Otherwise they could be two years, so the page asks if any account has an amount in both, or if a year heads either.

Its limits:

- The page can't tell whether a sheet's only set of amounts is the right one, or whether your answer is.
- Which column has the account numbers is still a guess. Amounts with no negative among them can pass for numbers, if they come first or have a heading such as "Account".
- Without headings, a new sheet with the same columns looks like a correction, and keeps the answer.
- Where single spaces part the cells, no headings are read, and only the last amount on a line may be bare digits. Any others are taken as part of the name.

## Keywords and account numbers

A number that begins with four or more digits suggests a section by its first digit: 1 is assets, 2 liabilities, 3 equity, 4 income, 5 and 6 expenses, and 7 to 9 either income or expenses. When a keyword rule of rank 2 to 5 would win an account, and its first category is outside that section, the account waits. It doesn't fall to a weaker rule. The page says why, and offers that rule's mapping in one press.

A switch on the Map step turns this check off for a client who numbers accounts another way. It's saved, can be undone, and is on again for a new client.

Its limits:

- An account with no such number, such as 200, 0400, 1-1100, GL4000 or none, is still placed by its words alone.
- It only compares sections, so a keyword can still pick the wrong category within one. From 7 to 9, it can also take an expense for income.
- It doesn't look at a split's later categories, or at where a negative balance would move.
- Rules of rank 1, ranges, ties and decisions by hand aren't checked.

## The rules that it keeps

These are **proved** for any accounts and rules, whenever the calculation finishes. They start from accounts that have already been read and given their signs.

- **Every cent lands in exactly one category.** A placed account's portions add up to its balance, and each is less than a cent from its exact percentage. Each figure is the sum of its trail, and of all that was placed in its category. A negative balance moves whole, and only if its mapping says where.
- **A tie waits.** A decision by hand comes first. Otherwise a rule places an account just when no other matching rule is as strong, and the account's number doesn't hold it back. Nothing of a waiting account is placed, and there's a report just when no account waits and no question about columns is open. Whether a range or a keyword matches is only tested.
- **While the check is on, no keyword rule of rank 2 to 5 places an account against its number.** No other rule is held back, and none is while the check is off.
- **An imbalance is never hidden.** The report's debits and credits differ by exactly what the client's accounts do, and every step of a trail is a portion of one of those accounts.

It's also proved that **the page doesn't pass over a column of amounts for another without an answer.** An answer only counts if it was given for the sheet's present columns and headings, and the page is set to read the columns that it chose. Finding the columns of amounts, their headings and the account numbers is only tested, and so is telling one pair from two years.

These are **only tested**: reading the pasted text, detecting and applying the signs, the forms, saving and undo, what the screen and the picture show, and what the exported files say. The layout and the signs are guesses that an odd sheet can fool, which is why the page shows them for checking. For one, a subtotal that isn't called a total is counted until you leave it out.

## Smaller rules

- There are 36 categories, in `site/src/books/chart.stet`, and the page can't edit them. It can edit the starting rules, and keep them for new clients.
- Equally ranked rules tie even if they agree.
- Negative means on the wrong side for the category, such as a credit in cash or a debit in payables. A split goes by its first category, and the whole balance moves.
- An imbalance is reported in every export, and doesn't stop one. A waiting account, a doubtful line or an open question about columns does.
- Rank 1 is the strongest of five. Of the starting rules, phrases have rank 2, words 3 and ranges 4.
- A keyword matches whole words, or those with "s" or "es" added, and ignores case and accents. A range includes its ends, and takes 4000-10 as 4000.
- A split's odd cents go to the shares that rounding cost the most, and to the earlier of two equal ones.
- Settling a tie, or accepting a rule that was held back, maps that account by hand, so later changes to the rules don't move it. Decisions by hand go by an account's number and name, and last until New client is pressed.
- A total is left out by itself only if it's the sum of the lines above it. A line that's left out by hand is named in every export.
- An amount with a fraction of a cent is refused, and never rounded. Amounts are under a trillion, and a sheet is UTF-8 text of at most 1 MB, with each account on one line. Currency signs are ignored.
- Any change to the sheet, or to how it's read, means confirming the signs again.
- The page holds one client at a time.

## The code

In `site/src`, `books/` has money and the chart, `reading/` turns text into accounts, `mapping/` places them, and `exports/` writes the results. None of those has a var or a view. `intake.stet` is what the accountant has entered, `workspace.stet` saves it, `results.stet` works out the rest, and `views/` draws it.

Of Stet's parts, it uses the look, data_table, code_view, undo, uploads, icons, dialog, toasts, tabs, menus, tooltips, shortcuts and combobox. It leaves these:

- **sortable,** since rules in a dragged order could never be equally ranked.
- **data_table's grid,** since corrections belong in the pasted text, which the trail quotes. The workpaper's tables are plain HTML, because that file has no script.
- **tree_view, panes and zoomable,** since a trail is one level deep, and it and the picture can be read at the size that they're drawn.
