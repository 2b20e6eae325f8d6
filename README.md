# Client Ledger Mapper

A web page that turns a new client's trial balance into the firm's standard categories, to the cent, with a trail from each figure back to the client's lines. It has no server, and saves its work in the browser. It's written in Stet, whose pages are experimental, and has only been tried in Chromium.

    stet run --watch    # serves the page
    stet test           # runs the tests, which need Node 22.15 or later and Chromium
    stet prove          # proves the claims
    stet release        # writes the site to site/dist

## Using it

Three sample clients are on the first screen.

1. **Paste** the sheet as it came, or drop a CSV file. The page guesses its columns, shows what it took each line for, and asks about the lines that it doubts.
2. **Confirm the signs.** Each way of writing credits that could apply is shown with the totals that it gives: two columns, a minus or parentheses, Dr and Cr marks, or just the kind of account.
3. **Map** the accounts by number range, by keyword or by hand. Any mapping can split a balance by percentage, or send it elsewhere when it's negative.
4. **Export** the balances and the trail as CSV, or as one HTML workpaper whose figures link to the client's lines. The Flow tab draws where each account went.

Changes can be undone until the page is reloaded, or another tab changes the client.

## Open questions

The brief leaves these open. This is what the page does for now.

- **Which categories does the firm use?** There are 36 made-up ones, in `site/src/books/chart.stet`. The page can't edit them. It can edit the starting rules, and keep them for new clients.
- **Do equally ranked rules tie even if they agree?** Yes, as the brief says it.
- **What's a negative balance?** One on the wrong side for its category, such as a credit in cash or a debit in payables. A split goes by its first category, and the whole balance moves.
- **Does an imbalance stop the export?** No. It's reported in every export. A waiting account or a doubtful line does stop it.

## The rules that it keeps

These are **proved** for any accounts and rules, whenever the calculation finishes. They start from accounts that have already been read and given their signs.

- **Every cent lands in exactly one category.** A placed account's portions add up to its balance, and each is less than a cent from its exact percentage. Each figure is the sum of its trail, and of all that was placed in its category. A negative balance moves whole, and only if its mapping says where.
- **A tie waits.** A decision by hand comes first. Otherwise a rule places an account just when no other matching rule is as strong. Nothing of a tied or unclaimed account is placed, and there's a report just when no account waits. Whether a range or a keyword matches is only tested.
- **An imbalance is never hidden.** The report's debits and credits differ by exactly what the client's accounts do, and every step of a trail is a portion of one of those accounts.

These are **only tested**: reading the pasted text, detecting and applying the signs, the forms, saving and undo, what the screen and the picture show, and what the exported files say. The layout and the signs are guesses that an odd sheet can fool, which is why the page shows them for checking. For one, a subtotal that isn't called a total is counted until you leave it out.

## Smaller rules

- Rank 1 is the strongest of five. Of the starting rules, phrases have rank 2, words 3 and ranges 4.
- A keyword matches whole words, or those with "s" or "es" added, and ignores case and accents. A range includes its ends, and takes 4000-10 as 4000.
- A split's odd cents go to the shares that rounding cost the most, and to the earlier of two equal ones.
- Settling a tie maps that account by hand, so later changes to the rules don't move it. Decisions by hand go by an account's number and name, and last until New client is pressed.
- A total is left out by itself only if it's the sum of the lines above it. A line that's left out by hand is named in every export.
- An amount with a fraction of a cent is refused, and never rounded. Amounts are under a trillion, and a sheet is UTF-8 text of at most 1 MB, with each account on one line. Currency signs are ignored.
- Any change to the sheet, or to how it's read, means confirming the signs again.
- The page holds one client at a time.

## The code

In `site/src`, `books/` has money and the chart, `reading/` turns text into accounts, `mapping/` places them, and `exports/` writes the results. None of those has a var or a view. `intake.stet` is what the accountant has entered, `workspace.stet` saves it, `results.stet` works out the rest, and `views/` draws it.

Of Stet's parts, it uses the look, data_table, code_view, undo, uploads, icons, dialog, toasts, tabs, menus, tooltips, shortcuts and combobox. It leaves these:

- **sortable,** since rules in a dragged order could never be equally ranked.
- **data_table's grid,** since corrections belong in the pasted text, which the trail quotes. The workpaper's tables are plain HTML, because that file has no script.
- **tree_view, panes and zoomable,** since a trail is one level deep, and it and the picture can be read at the size that they're drawn.
