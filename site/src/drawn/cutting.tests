// However a sheet's cells end, and whatever commas are in its words, it's cut where it was joined.
import random { Rng }
import ../reading/helpers { pasted, sheet_of }
import ../reading/rows { Separator }
import ./books { digits, draw_accounts, pick }
import ./sheets { Style, draw_style, lay_out }

const titles: List<Text> = ["Acme, Inc.", "At March 31, 2026", "Ledger balance, March 2026"]

fn expect_cut_into(text: Str, accounts: [List<Text>]) {
  lines = sheet_of(pasted(text)).lines
  expect lines[lines.size - accounts.size..].map(line => copy line.row.cells) == accounts
}

fn draw_amount(edit rng: Rng, style: Style, cents: Int) -> Text {
  match rng.below(3) {
    0 => "{if cents < 0 { "Cr" } else { "Dr" }} {style.amount(cents.abs())}"
    1 => digits(cents, grouping: " ", point: style.point)
    else => style.amount(cents)
  }
}

test "a sheet with headings is cut into the cells that it was written from" (seed: u32) {
  var rng = random.new(seed)
  separator = pick(edit rng, [Separator.comma, :comma, :comma, :tab, :semicolon, :bar, :aligned])
  style = Style { ..draw_style(edit rng), separator, numbers: :absent }
  headings: List<Text> = [
    pick(edit rng, ["Account", "Account name", "Item"]),
    pick(edit rng, ["Balance", "Value", "Balance, EUR", "Debit,Credit", "Balance 2026"]),
    pick(edit rng, ["Period", "Notes, if any"]),
  ]

  width = rng.between(2, 3)
  note = pick(edit rng, ["Dec 2026", "Note 4", "Fee of 12.50", "Paid 5 Cr", "Agreed"])
  accounts = draw_accounts(edit rng).map(held => {
    var cells: List<Text> = [held.kind.name, draw_amount(edit rng, style, held.cents), note]
    cells.truncate(width)
    cells
  })

  title = if rng.chance(0.5) { "{pick(edit rng, titles)}\n" } else { "" }
  expect_cut_into(
    title + lay_out([headings[..width].map(it => copy it)] + accounts, style),
    accounts,
  )
}

test "a comma in a title doesn't have a sheet cut at the commas of its amounts" (seed: u32) {
  var rng = random.new(seed)
  separator = pick(edit rng, Separator.all.filter(it => it != :comma))
  (grouping, point) = pick(edit rng, [(",", "."), (".", ",")])
  style = Style { ..draw_style(edit rng), separator, numbers: :absent }
  accounts: List<List<Text>> = ["Main bank", "Petty cash", "Rent", "Sales"].map(name => {
    [Text(name), digits(rng.between(1000_00, 999_999_99), grouping: grouping, point: point)]
  })

  title = pick(edit rng, titles + ["Acme,Inc.", "Account Balance, EUR"])
  expect_cut_into("{title}\n{lay_out(accounts, style)}", accounts)
}
