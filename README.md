# Client Ledger Mapper

This is a web page for an accountant who is taking on a new client. It turns the client's trial balance into the firm's standard categories, to the cent, with a trail from each figure back to the client's lines.

A *trial balance* is a list of a business's accounts, such as Checking, Sales and Rent, with the balance of each. Every balance is a debit or a credit, and the debits should add up to the same as the credits. Each client lays that list out differently, so the page guesses how to read it, and asks when it's in doubt.

## Start it

The page has no server, and saves its work in the browser. It's written in Stet, whose pages are experimental, and has only been tried in Chromium. You need Stet, and Node 22.15 or later. Run this in the project's folder, and open http://127.0.0.1:8080.

    stet run --watch

## An example

1. **Paste** these lines into the field headed The client's lines. The page finds five accounts, and leaves out the total because it adds up.

```
No,Account,Debit,Credit
1000,Checking,900.00,
1010,Savings,,40.00
4000,Sales,,1260.00
6100,Rent,300.00,
6400,Van insurance,100.00,
,Total,1300.00,1300.00
```

2. Press **Check the signs.** The page has seen that the credits have their own column, so press **Confirm signs.**
3. The starting rules place every account but Van insurance. That one waits, because two rules of rank 3 claim it: one for "van" and one for "insurance". Press **Insurance.**
4. Press **See the balances,** and then **Balances CSV.** You get this file, in which Savings has become an overdraft because it's a credit.

```
Code,Category,Section,Debit,Credit,Source
A10,Cash and equivalents,Assets,900.00,,line 2
L10,Bank overdraft,Liabilities,,40.00,line 3
R10,Revenue,Income,,1260.00,line 4
X30,Rent and utilities,Expenses,300.00,,line 5
X45,Insurance,Expenses,100.00,,line 6
,Total,,1300.00,1300.00,
,In balance: debits equal credits,,,,
```

The first screen also has three sample clients to try.

## What's proved, and what's only tested

It's proved that every cent of a placed account lands in exactly one category, even after a split. It's proved that an account waits for you when two equally ranked rules claim it. It's also proved that the report's figures are those of its accounts, and that it never hides an imbalance. Below, each rule that's marked **Proved** holds for any input and any chart, whenever the calculation finishes. Two others are marked **Checked on every call,** and the rest are only tested.

**The proofs start from the sheet as the page has read it, and that reading is only tested.** That means cutting lines into cells, finding the headings, the columns of amounts and the account numbers, and making out each amount, mark, number and name. If a line is misread, or taken for a heading, a wrong figure can keep every proved rule and be marked "In balance". So check How each line was read on the page, and see [where it can be wrong without asking](#where-it-can-be-wrong-without-asking).

Each proof covers one stage, and passing one stage's answer to the next is only tested. So is what the screen, the picture and the exported files say, including their digits and remarks. So are the forms, saving, Undo, reading a chart's table or a firm file, and keeping each of your answers and decisions with its own line as the sheet changes.

## Step 1: Paste

Paste the sheet as it came, or drop a CSV file. It has to be UTF-8 text of at most 1 MB, with each account on one line. Amounts are under a trillion. One with a fraction of a cent is refused, and is never rounded as it's read.

### How the sheet is laid out

The layout is a guess that an odd sheet can fool, so the page shows it under How it's laid out, where you can correct it.

- Where commas part the headings, and give most of the lines below them an amount, the sheet is cut at commas, whatever its cells end in. Lines with no digit don't count.
- Where no column holds the account numbers, a name's first digits are its number only if at least half of the names that have amounts begin with one. Headings and lines called totals don't count, and lines that are doubted or left out do. Otherwise the digits stay in the name, as in "1099 Contractors".
- Once you change anything in the layout, the panel says "Set by hand", and that whole layout lasts through reloads. Guess again goes back to the page's guess, and keeps your answer about which columns hold the balances. A new client starts from the guess.
- **Proved:** No edit of the sheet changes a layout that you set by hand, even if you empty the field or paste another sheet. Only setting it again, Guess again and answering which columns hold the balances do.

### Which columns hold the balances

When a sheet has a column of amounts besides the account numbers and the column or pair that the page would use, the page asks which holds the balances. The signs stay closed until you tick one column, or a debit and a credit, and press Use these columns. A sheet with just one balance column, or one pair, gets no question.

- A column is one of amounts if at least half of its first 100 different values are amounts, rounded or not.
- In finding the columns, #REF!, #VALUE!, #N/A, #NAME? and #DIV/0! count as amounts. In a column that's used they're unreadable, and never zero.
- Two columns are one pair if they're headed as debits and credits. Otherwise they could be two years, so the page asks if any account has an amount in both, or if a year heads either.
- The question shows each column's headings, including a row of years above them, and a few amounts. "Debit 2026" is a heading.
- The answer is saved, can be changed, and outlasts a correction to an amount. It's asked again when the columns or their headings change, and counts again if they're changed back. Giving the amounts to other columns under How it's laid out opens the question again, with those ticked.
- **Proved:** Unless you've chosen the columns, the page passes over no column of amounts, and asks before it reads either of a pair against its heading. Your choice only counts for the columns and headings that you made it for. Telling one pair from two years is only tested.

### Lines that the page doubts

The page shows what it took each line for. A line that it doubts says why, and is neither counted nor dropped until you count it or leave it out. You can leave out an account too. Below the headings, a line that has words, and an amount in a column that's used, is never dropped without asking, unless it's called a total and adds up, or is the headings again.

**Proved:** A line with an amount in the columns that are used isn't dropped without cause. It's an account, is doubted, was left out by hand, is the sum of the accounts just above it, or was taken for the headings or a title above them.

These lines are doubted because they could lose a balance, or part of one:

- **An amount that's cut in two.** In a comma sheet, an amount that's used and the next cell spell one amount, and either that has cents or the next column isn't one of amounts. So `Checking,1,200.00` is doubted, unless its amount is in quotes. The same goes for an amount that runs over more cells, for 12,50 beside a column of words, and for a line with a cell too many.
- **A line that could be more headings.** Below a line of headings, a line with a name and an amount is never taken for more of them without asking. So `Petty cash,Opening balance,2000,` is doubted there. An exact copy of the headings isn't, and nor is the first line to say just "Account", "Account name", "Name" or "Description" over the names.
- **A line that single spaces leave unclear.** It has fewer amounts than others, or seems to have one left in its name.
- **Two accounts side by side,** with the debits on the left and the credits on the right. They have to be given a line each.

These are doubted because they could count a balance twice:

- **A subtotal** has no account number, isn't zero, and is the sum of the accounts just above it, at least two of which aren't zero. It stays doubted when you leave out accounts above it that weren't doubted themselves. If it only came to add up because you left one out, and you then leave out another, it stays doubted until you answer, edit that line or reset every line that's left out.
- **A repeat** isn't zero, and has the same number, name and amounts as an earlier account. The doubt names the first such line. A subtotal's copy is a repeat too, even once the subtotal is left out.
- **A line that's called a total, or has no name or number,** has this rule in place of a subtotal's. It's left out unasked only if it has no account number, is no repeat, and is the sum of the accounts just above it. A nameless line with words in any other column is doubted even then, unless they call it a total. A mark or a currency is no word in the column of marks, or in one where most accounts have such a thing.

A sum is taken column by column, or net if the line has an amount in just one. The signs aren't confirmed yet, so amounts are added as they're written, and a line is zero only if all its amounts are.

A line whose name is in another column has no name once you count it, so it waits to be mapped by hand. Making that column an Account name too gives it its name.

**Proved:** A subtotal, a repeat or a numbered total is neither counted nor dropped until you say so, unless it's taken for the headings or a title. A subtotal that has no words in any column, or is called a total, can be left out without asking, but nothing that's called a total is counted without asking. Telling that a line is zero, has words or is called a total, adding a Cr amount to the credits, finding a subtotal's copy, keeping a subtotal doubted as accounts are left out, which line a doubt names, and all the other doubts are only tested.

## Step 2: Confirm the signs

The page shows each way of writing credits that could apply: two columns, a minus or parentheses, Dr and Cr marks, or just the kind of account. Which is the likeliest, and which side a kind of account is usually on, are guesses, so it asks you to confirm.

- **Proved:** Each account gets the side that the confirmed convention says, and keeps its size. With two columns, both count. Each convention is offered with the totals that it gives.
- **Proved:** Any change to the sheet, or to how it's read, means confirming the signs again. Guess again is such a change.

## Step 3: Map the accounts

An account is mapped by a rule, which has a number range or keywords, or else by hand. You can edit the starting rules, and keep them for new clients. Rank 1 is the strongest of five. Of the starting rules, phrases have rank 2, words 3 and ranges 4.

- **Proved:** A range matches just the numbers between its ends, including those. A keyword matches just a name that has it as whole words, or with "s" or "es" added. That a range takes 4000-10 as 4000, and that a name is cut into words without case or accents, are only tested.
- **Proved:** A decision by hand comes first. Otherwise a rule places an account just when no other matching rule is as strong, and neither the account's number, its balance nor a missing category holds it back. So equally ranked rules tie even if they agree, and the account waits. Nothing of a waiting account is placed.

### Splits and negative balances

Any mapping can split a balance by percentage, or send it elsewhere when it's negative. Negative means on the wrong side for the category, such as a credit in cash or a debit in payables. Zero isn't negative, and a split goes by its first category.

**Proved:** A placed account's portions add up to its balance, each is less than a cent from its exact percentage, and none is on the other side. Odd cents go to the shares that rounding cost the most, and to the earlier of two equal ones. A negative balance moves whole, and only if its mapping says where.

### When a keyword is held back

A keyword rule of rank 2 to 5 has to pass two checks. If it fails one, the account waits, and doesn't fall to a weaker rule. The page says why, names the number if both are against the rule, and offers that rule's mapping in one press. Rules of rank 1, ranges, ties and decisions by hand aren't checked.

- **The account's number.** A number that begins with four or more digits suggests a section by its first digit: 1 is assets, 2 liabilities, 3 equity, 4 income, 5 and 6 expenses, and 7 to 9 either income or expenses. The rule's first category has to be in that section. A switch turns this check off for a client who numbers accounts another way. It's saved, and is on again for a new client.
- **The account's balance.** It mustn't be negative for the rule's first category, unless that's equity or the rule says where a negative balance goes. So a debit in "Sales commissions" waits, and isn't netted against Revenue. This holds with any number or none, and whether the number check is on or off.

**Proved:** No such rule places an account against its balance, or against its number while that check is on, unless you accept it. No balance or number holds back any other rule, and no number holds back any rule while the check is off.

The starting rule for "allowance for doubtful" and "allowance for bad debt" doesn't move a credit, so such an account waits, and is offered Accounts receivable. Rules that were saved without it stay as they are, until you go back to the standard rules.

### Decisions by hand

- Settling a tie, or accepting a rule that was held back, maps that account by hand, so later changes to the rules don't move it.
- A decision goes by its account's number and name, and lasts until the client is cleared. It stays with its account when a name's digits become its number, or stop being one. If that happens as saved work is opened, the signs have to be confirmed again.
- Accounts of the same number and name each keep their own decisions as the sheet changes, and lines of the very same text go by their order. If one change both corrects such an account and adds or removes another, it goes back to the rules, and Undo brings its decision back.

## Step 4: Export

You can export the balances and the trail as CSV, or as one HTML workpaper whose figures link to the client's lines. The Flow tab draws where each account went. Every export reports an imbalance, and names each line that was left out by hand. Where there was a choice of columns, it names those that were used, by position and heading.

The Export step and every export are written from one report.

- **Proved:** There's a report just when there's at least one account, the signs are confirmed, and there's no doubtful line, waiting account or open question about columns. So an imbalance doesn't stop one.
- **Proved:** Each figure is the sum of its trail, and of all that was placed in its category. Every portion is in a trail, and the totals add up the figures. Each figure is for a category of the present chart, none has two, and they're in the chart's order.
- **Proved:** Each step of a trail is a portion of one of the client's accounts, and quotes the line that it was read from. The quote rests on the check below.
- **Proved:** After a choice of columns, the report names just those that its amounts are read from, each for its own side.
- **Proved:** The report's debits and credits differ by exactly what the client's accounts do. Its first remark says "In balance" if they're equal, and otherwise "Out of balance". The rest of that remark, which says which side is larger and by how much, is only tested.
- **Checked on every call:** A report is only made from one placement for each line that was read as an account, with that line's position, number and name, and with every portion in the present chart. Anything else is a bug, and the page panics and gives no report.

### Whole units

The Whole units switch rounds the Figures table, the Balances CSV and the copied balances, and the CSV's name then ends in "balances-whole-units.csv". The switch is saved with the client, and is off for a new one. Everything else stays in cents: the amounts in the other remarks, the sums above the table, the client's totals, the trail, the workpaper, and the picture with the remarks under it.

- **Proved:** Each figure is its category's exact balance, rounded once to the nearest unit. A half goes up in size on either side, and the figure stays in its column. The totals add up the rounded figures.
- A figure that rounds to 0 keeps its row, its column and its source lines.
- **Proved:** The first remark says "In balance" just when the client balances and the rounded totals do too. If the client is out, and the rounded totals aren't out by the same amount, the remark on the exact imbalance is kept. In cents or in whole units, some remark begins "In balance" just when the client balances to the cent.
- If the rounded totals are out, the first remark says by how many units. The second then gives the client's own imbalance to the cent, if that's another amount, or says "In balance: debits equal credits before rounding". If only the client is out, the first says "Out of balance: debits exceed credits by 0.25 before rounding, though the rounded totals are equal". The other remarks follow, with the one on netting begun "Before rounding, each total is", and the last says "Rounded to whole units".
- **Proved:** The switch changes no mapping, and leaves the signs confirmed. With it off, the figures, the totals and the remarks are the exact ones.

## Undo, and the next client

The last 100 changes can be undone, until the page is reloaded, or another tab changes the client. That includes Guess again, your answer about columns, and both switches.

The page holds one client at a time, and New client clears it. Trying a sample asks first, if it would replace any work.

## The firm's chart

The Chart button opens the firm's categories from any step. There are 36 standard ones, and you can add, edit and remove one, or replace them all. The chart outlasts reloads and New client. Each change to it is one step of Undo, with its successors.

- A chart has 1 to 500 categories, in five sections that may be empty. A code has 1 to 20 characters and a name 1 to 80, once outer spaces are dropped, and neither has a line break. No two categories share either, ignoring case.
- **Checked on every call:** Every chart that's made, changed or opened is checked for its size, and for the lengths of its codes and names and any that are shared. That check is proved to pass just the charts that keep those rules. A change that fails it is a bug, since the forms ask first, and the page panics and changes nothing.
- Pickers, figures, the picture and the exports go by section, and then as listed. A category that's added, or moved to another section, goes last there.
- A picker lists each category with its code, and Enter chooses the first. **Proved:** If you type a whole code or a whole name, ignoring case and outer spaces, that category comes first, and a code wins over a name.
- Editing a category keeps its mappings. Negative balances and both keyword checks go by its present section and side.
- A table that replaces the chart has commas or tabs, has each category on one line, and is headed Code, Category, Section, Side, in that order. A blank side is a debit for assets and expenses, and otherwise a credit. Headings, sections and sides ignore case, and lines with nothing in any cell are skipped. A bad table is refused whole, with line numbers and reasons. The chart downloads in this form.
- The picture cuts a long name short, and shows it whole under the pointer.
- In a CSV file, a code or a name that a spreadsheet would run as a formula gets an apostrophe before it, which opening the chart takes off again. A spreadsheet may show the code 0150 as 150, though the file has it as typed.

### Successors

Before a replacement or a removal, the page asks where each old category goes. It shows how many of this client's rules and decisions name it, and how many of the rules that were kept for new clients.

- **Proved:** Only a category of the same name is suggested, ignoring case. Your answers apply to every share, and to where negatives go, in this client's rules and decisions and the rules kept for new clients. That the standard rules and the samples follow too is only tested.
- Shares of a split that meet become one, in the first's place, and odd cents are worked out afresh. **Proved:** Each successor gets the sum of the shares that lead to it, no other category comes in, and the first share stays first.
- **Proved:** Changing the chart never hands an account to another rule. If it's placed afterward, that's by the rule or the decision that it had before, with just the successors that you chose. The signs stay confirmed.

A category with no successor is *missing*.

- **Proved:** A mapping that names a missing category anywhere places nothing, whether it's a rule's or by hand, and no weaker rule steps in.
- Such a mapping is kept and marked, and can't be accepted in one press. Its rule still matches, outranks and ties. An account that it would place waits, and the page names the missing category ahead of any keyword check.
- The form for a rule or an account can't be saved while it names a missing category. A form on the Chart screen closes if another tab changes the chart.
- The Chart screen lists the missing categories that any mapping names, including the standard rules, and takes a successor for each. A new category of the same code or name doesn't take over by itself, and a later replacement doesn't ask about them again.

### The firm file

The firm file has the chart, the rules that new clients start with and the successors, and none of the client's name, lines or decisions. Opening one asks first, replaces those and starts a new client, as one step of Undo. A file that's damaged, or breaks a rule of charts or mappings, is refused and changes nothing.

## Where it can be wrong without asking

In each of these, the page can give a wrong figure without asking first.

**Cutting lines into cells**

- A comma sheet with no headings, or with amounts on half of its lines or fewer, can be cut at spaces. A last column of "Dec 2026" then gives balances of 2,026.00. So can one whose lines are mostly like `Till 1,200.00`, if its headings could be a title. That's when they have a space after each comma, or no word that the page knows.
- With no cents, 1,200 is read as 1 and 200 where the next column is one of amounts, such as Credit. A column of notes is one of amounts too if such halves are at least half of its values, and then the page only asks which column to use.
- A space after the comma hides a cut in an amount. A cut in an earlier column that isn't used shifts the cells after it, and is only noticed if the line has a cell too many.
- After a quoted cell that runs over two lines, the amounts can shift a column, which can turn a credit into a debit.

**Headings and columns**

- A line with a name and one year can be an account or the headings. "Ledger balance, 2026" and "Item, 2026" are taken as accounts, and "Ledger account, 2026" as the headings, unless it's below some. Words that the page doesn't know only count as headings above such a line if they're over each of its amounts, and no later line passes for the real ones.
- A numbered line with a slip in its separator, such as `6000,Rent;100.00`, is taken for a heading.
- Where single spaces part the cells, no headings are read, so the left of a pair is taken for the debits.
- Which column has the account numbers is a guess. Dates and company codes can pass for them. So can amounts with no negative among them, if they come first or have a heading such as "Account", and are mostly whole or all of one length. Memos or types can be taken for the names, even beside a column headed Account. You can change these under How it's laid out.
- The page can't tell whether a sheet's only set of amounts is the right one, or whether your answer is.

**Amounts**

- An amount such as 5.001 can be read as 5,001, even if it's the only one like it, and one slip such as 12,50 can turn 12,000 into 12.00 across a sheet. You can change that under How it's laid out.
- A dash in place of the cents, as in 1.200,- or 1'200.–, is read as a minus. A sign that's set apart from its amount can be lost, as in `Savings Cr 100.00` with single spaces, or `-£   100.00` in aligned columns.
- A title that says "(in thousands)" is ignored. So are currency signs, and amounts in two currencies are added as if they were in one.

**Totals, subtotals and repeats**

- An unnumbered "Total Wine" that equals the account above it is taken for a total. So is a line that equals it, and has only a number in a column that isn't used.
- A subtotal of just one account is counted, unless it's called a total. So is one that has a number, is a cent off, or comes above its accounts.
- A line that's doubted isn't added up, even once it's left out, so a subtotal that includes it is counted. If you leave out an account, its first repeat is no longer doubted.
- A subtotal that skips one account that you left out, and includes another, is only doubted if you left them out in that order.
- If a sheet is pasted twice and the copies differ, the lines that differ are counted from both.
- "Net sales" can be counted with the lines that it nets, and the client's own plug for an imbalance is counted like any account.

**Mapping**

- An account whose number suggests no section, such as 200, 0400, 1-1100, GL4000 or none, is placed by its words alone. So "Equipment rental" can land in the assets.
- The check on numbers only compares sections, so a keyword can still pick the wrong category within one. From 7 to 9, it can also take an expense for income. It doesn't look at a split's later categories, or at where a negative balance would move.
- The starting ranges place an account against its name or its balance, so `1001,Stock` lands in Cash. A keyword rule that moves negatives is never held back for its balance, so a credit in "Cash tips received" lands in Bank overdraft.
- A picker in a form keeps its old category if you mistype and press Enter, or leave it with Tab.

**Edits and saved work**

- Pasting another sheet doesn't start a new client. It keeps the rules, the decisions and the swapped sides, even a sample's. It keeps a layout that was set by hand, which can misread a sheet that it wasn't set for. Without headings, a new sheet with the same columns looks like a correction, and keeps your answer about columns too.
- A swapped side outlasts a minus that's added to the amount.
- A line that you left out is counted again once its text changes, even by a space. If you leave out the first of two equal lines and delete one, the other is left out.
- Saved work is read afresh by a newer page, and its signs can stay confirmed. If that doubts one of two accounts with the same number and name, their decisions by hand can change places.
- Saved work that's damaged opens as a blank page with the standard chart, and no notice. A firm file has no checksum, so a change that leaves it valid isn't noticed.

## The code

    stet test       # runs the tests, which need Chromium too
    stet prove      # proves the claims
    stet release    # writes the site to site/dist

In `site/src`, `books/` has money and the chart, `reading/` turns text into accounts, `mapping/` places them, `firm/` changes the chart and has its files, and `exports/` writes the results. None of those has a var or a view. `intake.stet` is what the accountant has entered, `workspace.stet` saves it, `results.stet` passes each stage's answer to the next, and `views/` draws it. `old_ids.stet` upgrades a client that an early version saved.

A sheet goes through `reading/` in this order.

| To | Start at | Which uses |
|-|-|-|
| cut lines into cells | `rows`, `separator_guess` | `aligned`, `spaced` |
| find the headings, once | `grid`, `headings` | `heading_words`, `titles` |
| give each column a role | `layout_guess` | `columns`, `layout` |
| say what each line is | `sheet` | `entry`, `amounts`, `numbers` |
| doubt a line for how it's written | `facts` | `cut_amounts`, `stray_amounts`, `unclear_spacing`, `names` |
| doubt a subtotal, a repeat or a total | `counting`, `totals` | `tally` |
| ask which columns hold the balances | `choice` | `columns` |
| give each account its side | `signs` | `usual_side` |
| keep decisions with their accounts after an edit | `refiling` | |

A file's tests are beside it. They share `reading/helpers.tests` to read a sheet, and `views/helpers.tests` to drive the page. Every page test checks that the Export step opens just when there's a report, and one in `app.tests` runs the example above.

`drawn/` has only tests, whose plain models are kept apart from the code that they check. They draw whole sheets, with every separator and convention, and with or without titles, headings, totals and last year's columns. They map each by drawn rules, and read every export back against a model, with the balances in whole units too. Twelve of those clients also go through the real page. Other tests there draw these:

- Sheets that have to be cut where they were joined.
- Awkward sheets, in which each line has to be read right or doubted.
- Runs of edits, in which each account has to keep its own decisions.
- Sheets full of repeats and sums, in which each line has to be taken as a model says, and no subtotal may stop being doubted as accounts are left out.
- Changes to the chart under a drawn client, whose mappings are followed into the exports.

Of Stet's parts, the page uses the look, data_table, code_view, undo, uploads, icons, dialog, toasts, tabs, menus, tooltips, shortcuts and combobox. It leaves these:

- **sortable,** since rules in a dragged order could never be equally ranked, and the chart takes its order from its table.
- **data_table's grid,** since corrections belong in the pasted text, which the trail quotes. The workpaper's tables are plain HTML, because that file has no script.
- **tree_view, panes and zoomable,** since a trail is one level deep, and it and the picture can be read at the size that they're drawn.
