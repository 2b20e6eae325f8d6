# Client Ledger Mapper

A web page that turns a new client's trial balance into the firm's standard categories, to the cent, with a trail from each figure back to the client's lines. It has no server, and saves its work in the browser. It's written in Stet, whose pages are experimental, and has only been tried in Chromium.

    stet run --watch    # serves the page
    stet test           # runs the tests, which need Node 22.15 or later and Chromium
    stet prove          # proves the claims
    stet release        # writes the site to site/dist

## Using it

Three sample clients are on the first screen. Trying one asks first, if it would replace any work.

1. **Paste** the sheet as it came, or drop a CSV file. The page guesses its columns, shows what it took each line for, and asks about the lines that it doubts. If there's more than one set of amounts, it asks which to use.
2. **Confirm the signs.** Each way of writing credits that could apply is shown with the totals that it gives: two columns, a minus or parentheses, Dr and Cr marks, or just the kind of account.
3. **Map** the accounts by number range, by keyword or by hand. Any mapping can split a balance by percentage, or send it elsewhere when it's negative.
4. **Export** the balances and the trail as CSV, or as one HTML workpaper whose figures link to the client's lines. The Flow tab draws where each account went.

The last 100 changes can be undone, until the page is reloaded, or another tab changes the client.

## Whole units

The Whole units switch on the Export step rounds the Figures table, the Balances CSV and the copied balances. It starts off, is saved with the client, can be undone, and is off again for a new client. It changes no mapping, and leaves the signs confirmed.

- Each category's balance is rounded once, to the nearest unit, and a half goes up in size on either side. Accounts and shares aren't rounded first. A figure that rounds to 0 keeps its row, its column and its source lines.
- The Total row adds up the rounded figures. The first remark says whether those totals balance, or by how many units they're out, so it can say "Out of balance" for a client who balances to the cent. The second then says "In balance: debits equal credits before rounding". The other remarks follow, with the one on netting begun "Before rounding, each total is", and the last says "Rounded to whole units".
- **Rounding never hides the client's own imbalance.** If the rounded totals are out by another amount, the second remark gives the client's, to the cent. If they're equal, the first remark doesn't say "In balance", but "Out of balance: debits exceed credits by 0.25 before rounding, though the rounded totals are equal".
- The CSV's name ends in "balances-whole-units.csv".
- Everything else stays in cents: the amounts in the other remarks, the sums above the table, the client's totals, the trail, the workpaper, and the picture with the remarks under it.

## The firm's chart

The Chart button opens the chart from any step. It starts with 36 standard categories, and you can add, edit and remove one, or replace them all. The chart outlasts reloads and New client. Each change to it is one step of Undo, with its successors, and leaves the signs confirmed.

- A chart has 1 to 500 categories, in five sections that may be empty. A code has 1 to 20 characters and a name 1 to 80, once outer spaces are dropped, and neither has a line break. No two categories share either, ignoring case.
- Pickers, figures, the picture and the exports go by section, and then as listed. A category that's added, or moved to another section, goes last there.
- A picker lists each category with its code. If you type a whole code or a whole name, ignoring case and outer spaces, that category goes to the top of the list, so Enter chooses it. A code wins over a name.
- Editing a category keeps its mappings. Negative balances and both keyword checks go by its present section and side.
- A table that replaces the chart has commas or tabs, has each category on one line, and is headed Code, Category, Section, Side, in that order. A blank side is a debit for assets and expenses, and otherwise a credit. Headings, sections and sides ignore case, and lines with nothing in any cell are skipped. A bad table is refused whole, with line numbers and reasons. The chart downloads in this form.
- The picture cuts a long name short, and shows it whole under the pointer.
- In a CSV file, a code or a name that a spreadsheet would run as a formula gets an apostrophe before it, which opening the chart takes off again. A spreadsheet may show the code 0150 as 150, though the file has it as typed.

### Successors

Before a replacement or a removal, the page asks where each old category goes, and shows how many of this client's rules and decisions name it, and how many of the rules that were kept for new clients. It suggests only a category of the same name, ignoring case.

- The answers apply to every share, and to where negatives go, in this client's rules and decisions, the rules kept for new clients, the standard rules and the samples.
- Shares of a split that meet become one, in the first's place, and odd cents are worked out afresh.
- A category with no successor is missing. A mapping that names one anywhere is kept and marked, places nothing, and can't be accepted in one press. Its rule still matches, outranks and ties. An account that it would place waits, even if it's mapped by hand, and the page names the missing category ahead of any keyword check.
- The form for a rule or an account can't be saved while it names a missing category. A form on the Chart screen closes if another tab changes the chart.
- The Chart screen lists the missing categories that any of those mappings names, and takes a successor for each. A new category of the same code or name doesn't take over by itself, and a later replacement doesn't ask about them again.

### The firm file

The firm file has the chart, the rules that new clients start with and the successors, and none of the client's name, lines or decisions. Opening one asks first, replaces those and starts a new client, as one step of Undo. A file that's damaged, or breaks a rule of charts or mappings, is refused and changes nothing. It has no checksum, so a change that leaves it valid isn't noticed.

## How a sheet is laid out

Where commas part the headings, and give most of the lines below them an amount, the sheet is cut at commas, whatever its cells end in. Lines with no digit don't count.

Once you change anything under How it's laid out, that whole layout lasts through every edit and reload, even if you empty the field or paste another sheet. The panel then says "Set by hand". Its Guess again button goes back to the page's guess, can be undone, and means confirming the signs again. It keeps your answer about which columns hold the balances. A new client starts from the guess.

Its limits:

- A layout that was set by hand can misread a sheet that it wasn't set for.
- A comma sheet with no headings, or with amounts on half of its lines or fewer, can still be cut at spaces. A last column of "Dec 2026" then gives balances of 2,026.00.
- So can one whose lines are mostly like `Till 1,200.00`, if its headings could be a title. That's when they have a space after each comma, or no word that the page knows.

## Which columns hold the balances

When a sheet has a column of amounts besides the account numbers and the column or pair that the page would use, the page asks which holds the balances. The signs stay closed until you tick one column, or a debit and a credit, and press Use these columns. A sheet with just one balance column, or one pair, gets no question.

- The question shows each column's headings, including a row of years above them, and a few amounts. "Debit 2026" is a heading.
- The answer is saved, and can be undone or changed. It outlasts a correction to an amount. It's asked again when the columns or their headings change, and counts again if they're changed back.
- Giving the amounts to other columns under How it's laid out opens the question again, with those ticked.
- Where there was a choice, every export names the columns that were used, by position and heading.
- A column is one of amounts if at least half of its first 100 different values are amounts, rounded or not.
- In finding the columns, #REF!, #VALUE!, #N/A, #NAME? and #DIV/0! count as amounts. In a column that's used they're unreadable, and never zero.
- Two columns are one pair if they're headed as debits and credits. Otherwise they could be two years, so the page asks if any account has an amount in both, or if a year heads either.
- It also asks if a column would be read for one side while its heading names the other.

Its limits:

- The page can't tell whether a sheet's only set of amounts is the right one, or whether your answer is.
- Which column has the account numbers is still a guess. Amounts with no negative among them can pass for numbers, if they come first or have a heading such as "Account", and are mostly whole or all of one length.
- A line with a name and one year can be an account or the headings. "Ledger balance, 2026" and "Item, 2026" are taken as accounts, and "Ledger account, 2026" as the headings, unless it's below some.
- Without headings, a new sheet with the same columns looks like a correction, and keeps the answer.
- Where single spaces part the cells, no headings are read, so the left of a pair is taken for the debits. A line is doubted if it has fewer amounts than others, or seems to have one left in its name.
- Accounts that are side by side, with the debits on the left and the credits on the right, are doubted, and have to be given a line each.

## Lines that could lose a balance, or part of one

Below the headings, a line that has words, and an amount in a column that's used, is never dropped without asking, unless it's called a total and adds up, or is the headings again.

In a comma sheet, a line is doubted as **cut in two** if an amount that's used and the next cell spell one amount, and either that has cents or the next column isn't one of amounts. So `Checking,1,200.00` is doubted, unless its amount is in quotes. The same goes for an amount that runs over more cells, for 12,50 beside a column of words, and for a line with a cell too many.

Below a line of headings, a line with a name and an amount is never taken for **more headings** without asking. So `Petty cash,Opening balance,2000,` is doubted there. An exact copy of the headings isn't, and nor is the first line to say just "Account", "Account name", "Name" or "Description" over the names.

Its limits:

- With no headings above it, such a line can still be taken for the headings. Words that the page doesn't know only count as headings if they're over each of its amounts, and no later line passes for the real ones.
- With no cents, 1,200 is read as 1 and 200 where the next column is one of amounts, such as Credit. A column of notes is one of amounts too if such halves are at least half of its values, and then the page only asks which column to use.
- A space after the comma hides the cut. A cut in an earlier column that isn't used shifts the cells after it, and is only noticed if the line has a cell too many.

## Lines that could count a balance twice

These lines are doubted. Each says why, and is neither counted nor dropped until you count it or leave it out. A line that's left out by hand is named in every export.

- **A subtotal:** a line that has no account number, isn't zero, and is the sum of the accounts just above it, at least two of which aren't zero. It stays doubted when you leave out accounts above it that weren't doubted themselves. Lines with no name, and those called totals, have the last rule here instead.
- **A repeat:** a line that isn't zero, and has the same number, name and amounts as an earlier account. The doubt names the first such line. A subtotal's copy is a repeat too, even once the subtotal is left out.
- **A line that's called a total, or has no name or number.** It's left out by itself only if it has no account number, is no repeat, and is the sum of the accounts just above it. A line with words in any other column is doubted even then, unless they call it a total. A mark or a currency is no word in the column of marks, or in one where most accounts have such a thing.

A sum is taken column by column, or net if the line has an amount in just one. The signs aren't confirmed yet, so amounts are added as they're written, and a line is zero only if all its amounts are.

Its limits:

- An unnumbered "Total Wine" that equals the account above it is taken for a total. So is a line that equals it, and has only a number in a column that isn't used.
- A line whose name is in another column has no name once you count it, so it waits to be mapped by hand. Making that column an Account name too gives it its name.
- A subtotal of just one account is counted, unless it's called a total. So is one that has a number, is a cent off, or comes above its accounts.
- A line that's doubted isn't added up, even once it's left out, so a subtotal that includes it is counted. If you leave out an account, its first repeat is no longer doubted.
- A subtotal that skips one account that you left out, and includes another, is only doubted if you left them out in that order. It then stays doubted until you answer, edit that line or reset every line that's left out.
- If a sheet is pasted twice and the copies differ, the lines that differ are counted from both.

## Keywords and account numbers

A number that begins with four or more digits suggests a section by its first digit: 1 is assets, 2 liabilities, 3 equity, 4 income, 5 and 6 expenses, and 7 to 9 either income or expenses. When a keyword rule of rank 2 to 5 would win an account, and its first category is outside that section, the account waits. It doesn't fall to a weaker rule. The page says why, and offers that rule's mapping in one press.

A switch on the Map step turns this check off for a client who numbers accounts another way. It's saved, can be undone, and is on again for a new client.

Its limits:

- An account with no such number, such as 200, 0400, 1-1100, GL4000 or none, is still placed by its words alone.
- It only compares sections, so a keyword can still pick the wrong category within one. From 7 to 9, it can also take an expense for income.
- It doesn't look at a split's later categories, or at where a negative balance would move.
- Rules of rank 1, ranges, ties and decisions by hand aren't checked.

## Keywords and negative balances

A keyword rule of rank 2 to 5 is also held back when the balance is negative for its first category, that category isn't equity, and the rule doesn't say where a negative balance goes. So a debit in "Sales commissions" waits, and isn't netted against Revenue. This holds with any number or none, and whether the number check is on or off. Zero isn't negative.

The account waits as it does for its number. If both are against the rule, the page names the number. Rules of rank 1, ranges, ties and decisions by hand aren't checked.

## Other limits

In each of these, the page can give a wrong figure without asking first.

- One word can place an account that has no number, so "Equipment rental" can land in the assets.
- The starting ranges place an account against its name or its balance, so `1001,Stock` lands in Cash. A keyword rule that moves negatives is never held back, so a credit in "Cash tips received" lands in Bank overdraft.
- An amount such as 5.001 can be read as 5,001, even if it's the only one like it, and one slip such as 12,50 can turn 12,000 into 12.00 across a sheet. You can change that under How it's laid out.
- A dash in place of the cents, as in 1.200,- or 1'200.–, is read as a minus. A sign that's set apart from its amount can be lost, as in `Savings Cr 100.00` with single spaces, or `-£   100.00` in aligned columns.
- A column of dates or of company codes can be taken for the account numbers, and one of memos or types for the names, even beside a column headed Account. You can change those too.
- A title that says "(in thousands)" is ignored.
- A numbered line with a slip in its separator, such as `6000,Rent;100.00`, is taken for a heading.
- "Net sales" can be counted with the lines that it nets, and the client's own plug for an imbalance is counted like any account.
- A line that you left out is counted again once its text changes, even by a space. If you leave out the first of two equal lines and delete one, the other is left out.
- A picker in a form keeps its old category if you mistype and press Enter, or leave it with Tab.
- Pasting another sheet doesn't start a new client. It keeps the rules, the decisions, a layout that was set by hand and the swapped sides, even a sample's. A swapped side also outlasts a minus that's added to the amount.
- Each account has to be on one line. After a quoted cell that runs over two, the amounts can shift a column, which can turn a credit into a debit.
- Saved work is read afresh by a newer page, and its signs can stay confirmed. If that doubts one of two accounts with the same number and name, their decisions by hand can change places.
- Saved work that's damaged opens as a blank page with the standard chart, and no notice.

## The rules that it keeps

### Proved

These hold for any input and any chart, whenever the calculation finishes. They share one gap: **they start from the sheet as the page has read it, and that reading is only tested.** That means cutting lines into cells, finding the headings, the columns of amounts and the account numbers, and making out each amount, mark, number and name. If a line is misread, or taken for a heading, a wrong figure can keep every rule here and be marked "In balance". So check How each line was read.

From lines to accounts:

- **A line with an amount in the columns that are used isn't dropped without cause.** It's an account, is doubted, was left out by hand, is the sum of the accounts just above it, or was taken for the headings or a title above them.
- **A subtotal, a repeat or a numbered total is neither counted nor dropped until you say so,** unless it's taken for the headings or a title. A subtotal here is an unnumbered line that's the sum of two or more accounts just above it. One that has no words in any column, or is called a total, can be left out without asking, but nothing that's called a total is counted without asking. Telling that a line is zero, has words or is called a total, adding a Cr amount to the credits, finding a subtotal's copy, keeping a subtotal doubted as accounts are left out, which line a doubt names, and all the other doubts are only tested.
- **Unless you've chosen the columns, the page passes over no column of amounts,** and reads neither of a pair against its heading. Your choice only counts for the columns and headings that you made it for. The report then names just the columns that its amounts are read from, each for its own side. Telling one pair from two years is only tested.
- **Each account gets the side that the confirmed convention says,** and keeps its size. With two columns, both count. Each convention is offered with the totals that it gives. Which is the likeliest, and which side a kind of account is usually on, are only tested.
- **Any change to the sheet, or to how it's read, means confirming the signs again.**
- **No edit of the sheet changes a layout that you set by hand.** Only setting it again, Guess again and answering which columns hold the balances do. That it outlasts a reload is only tested.

From accounts to categories:

- **Every cent lands in exactly one category.** A placed account's portions add up to its balance, each is less than a cent from its exact percentage, and none is on the other side. Odd cents go to the shares that rounding cost the most, and to the earlier of two equal ones. A negative balance moves whole, and only if its mapping says where.
- **A tie waits.** A decision by hand comes first. Otherwise a rule places an account just when no other matching rule is as strong, and neither the account's number, its balance nor a missing category holds it back. Nothing of a waiting account is placed.
- **A range matches just the numbers between its ends, and a keyword just a name that has it whole,** or with "s" or "es" added. Taking 4000 from 4000-10, and cutting a name into plain words, are only tested.
- **While the check is on, no keyword rule of rank 2 to 5 places an account against its number.** No number holds back any other rule, or any rule while the check is off.
- **No keyword rule of rank 2 to 5 leaves a balance on the wrong side of its first category,** outside equity, unless you accept it or the rule says where negatives go. No balance holds back any other rule.
- **A mapping that names a missing category anywhere places nothing,** whether it's a rule's or by hand, and no weaker rule steps in.
- **Changing the chart never hands an account to another rule.** If it's placed afterward, that's by the rule or the decision that it had before, with just the successors that you chose. The signs stay confirmed.
- **Successors reach this client's rules and decisions, and the rules kept for new clients.** Only a category of the same name is suggested. In a split, each successor gets the sum of the shares that lead to it, no other category comes in, and the first stays first. That the standard rules and the samples follow, that a new category can't be taken for a missing one, and the order of a split's later shares are only tested.
- **A whole code comes first in a picker's matches, or else a whole name.** That Enter chooses the first, and which others are listed, are only tested.

In the report, which the Export step and every export are written from:

- **There's a report just when everything is settled.** That takes at least one account, confirmed signs, no doubtful line, no waiting account and no open question about columns.
- **Its figures are those of its accounts.** Each is the sum of its trail, and of all that was placed in its category. Every portion is in a trail, and the totals add up the figures. Each figure is for a category of the present chart, none has two, and they're in the chart's order.
- **Each step of a trail is a portion of one of the client's accounts, and quotes the line that it was read from.** The quote rests on the first check below.
- **An imbalance is never hidden.** The report's debits and credits differ by exactly what the client's accounts do. Its first remark says "In balance" if they're equal, and otherwise "Out of balance". The rest of that remark, which says which side is larger and by how much, is only tested.
- **Each figure in whole units is within half a unit of its exact balance.** It's the nearest unit, with a half going up in size, and stays in the same column. The totals add up the rounded figures.
- **Rounding doesn't hide an imbalance either.** The first remark says "In balance" just when the client balances and the rounded totals do too. If the client is out, and the rounded totals aren't out by the same amount, the remark on the exact imbalance is kept.
- **The remarks always tell a client who balances to the cent from one who doesn't.** In cents or in whole units, one of them begins "In balance" just when the client does.
- **The Whole units switch changes nothing else about the client.** Every mapping stays, and so does the confirmation of the signs. With it off, the figures, the totals and the remarks are the exact ones.

### Checked on every call

A report is only made from one placement for each line that was read as an account, with that line's position, number and name, and with every portion in the present chart. Anything else is a bug, and the page panics and gives no report.

Every chart that's made, changed or opened is checked for its size, and for the lengths of its codes and names and any that are shared. That check is proved to pass just the charts that keep those rules. A change that fails it is a bug, since the forms ask first, and the page panics and changes nothing.

### Only tested

Each proof covers one stage. **Passing one stage's answer to the next,** in `results.stet`, is only tested, and so are these:

- What the screen, the picture and the exported files say, including their digits and remarks.
- That each of your answers and decisions stays with its own line or account as the sheet changes.
- The forms, saving and Undo, and reading a chart's table or a firm file.

The tests in `site/src/drawn/` draw whole sheets, with every separator and convention, and with or without titles, headings, totals and last year's columns. They map each by drawn rules, and read every export back against a plain model, with the balances in whole units too. Twelve of those clients also go through the real page. Others draw sheets that have to be cut where they were joined, awkward sheets, in which each line has to be read right or doubted, runs of edits, in which each account has to keep its own decisions, and sheets full of repeats and sums, in which each line has to be taken as a plain model says, and no subtotal may stop being doubted as accounts are left out. One changes the chart at random under a drawn client, and follows each mapping into the exports. Every page test checks that the Export step opens just when there's a report.

The layout and the signs are guesses that an odd sheet can fool, which is why the page shows them for checking.

## Smaller rules

- The page can edit the starting rules, and keep them for new clients.
- Equally ranked rules tie even if they agree.
- Negative means on the wrong side for the category, such as a credit in cash or a debit in payables. A split goes by its first category, and the whole balance moves.
- An imbalance is reported in every export, and doesn't stop one. A waiting account, a doubtful line or an open question about columns does.
- Rank 1 is the strongest of five. Of the starting rules, phrases have rank 2, words 3 and ranges 4.
- Where no column holds the numbers, a name's first digits are its number only if at least half of the names that have amounts begin with one. Headings and lines called totals don't count, and lines that are doubted or left out do. Otherwise the digits stay in the name, as in "1099 Contractors".
- The starting rule for "allowance for doubtful" and "allowance for bad debt" doesn't move a credit, so such an account waits, and is offered Accounts receivable. Rules that were saved without it stay as they are, until you go back to the standard rules.
- A keyword matches whole words, or those with "s" or "es" added, and ignores case and accents. A range includes its ends, and takes 4000-10 as 4000.
- Settling a tie, or accepting a rule that was held back, maps that account by hand, so later changes to the rules don't move it. Decisions by hand go by an account's number and name, and last until the client is cleared.
- A decision stays with its account when a name's digits become its number, or stop being one. If that happens as saved work is opened, the signs have to be confirmed again.
- Accounts of the same number and name each keep their own decisions as the sheet changes, and lines of the very same text go by their order. If one change both corrects such an account and adds or removes another, it goes back to the rules, and Undo brings its decision back.
- An amount with a fraction of a cent is refused, and never rounded as it's read. Amounts are under a trillion, and a sheet is UTF-8 text of at most 1 MB, with each account on one line. Currency signs are ignored, so amounts in two currencies are added as if they were in one.
- The page holds one client at a time.

## The code

In `site/src`, `books/` has money and the chart, `reading/` turns text into accounts, `mapping/` places them, `firm/` changes the chart and has its files, and `exports/` writes the results. None of those has a var or a view. `intake.stet` is what the accountant has entered, `workspace.stet` saves it, `results.stet` works out the rest, and `views/` draws it. `drawn/` has only tests.

Of Stet's parts, it uses the look, data_table, code_view, undo, uploads, icons, dialog, toasts, tabs, menus, tooltips, shortcuts and combobox. It leaves these:

- **sortable,** since rules in a dragged order could never be equally ranked, and the chart takes its order from its table.
- **data_table's grid,** since corrections belong in the pasted text, which the trail quotes. The workpaper's tables are plain HTML, because that file has no script.
- **tree_view, panes and zoomable,** since a trail is one level deep, and it and the picture can be read at the size that they're drawn.
