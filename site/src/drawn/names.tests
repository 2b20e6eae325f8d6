// Draws sheets on which only some of the names begin with digits.
import random
import ../reading/helpers { pasted, sheet_of }
import ../reading/rows { Separator }
import ./books { pick }
import ./sheets { Style, draw_style, lay_out }

test "digits are account numbers just when half of the names with amounts begin with them" (
  seed: u32,
) {
  var rng = random.new(seed)
  separator = pick(edit rng, [Separator.tab, :semicolon, :bar, :comma])
  style = Style { ..draw_style(edit rng), separator, numbers: :absent }
  headings: List<Text> = ["Account", pick(edit rng, ["Balance", "2026"])]

  // Each amount is twice the last, so that none is a sum of others.
  var rows: List<List<Text>> = [headings], drawn = List<(Text, Text)>(), cents = 100
  for _ in 0..rng.between(1, 8) {
    number = Text(pick(edit rng, ["", "", "", "1099", "401", "4000-10"]))
    name = Text(pick(edit rng, ["Contractors", "Rent", "24 hour line"]))
    cents *= 2
    rows.push(["{number} {name}".trim(), style.amount(cents)])
    drawn.push((number, name))

    // None of these has a say.
    rows.push(match rng.below(8) {
      0 => [pick(edit rng, ["Expenses", "6000 Expenses"]), ""]
      1 => [pick(edit rng, ["Total", "6999 Total expenses", ""]), style.amount(cents)]
      2 => copy headings
      else => []
    })
  }

  are_numbers = drawn.count(((number, _)) => not number.is_empty()) * 2 >= drawn.size
  entries = sheet_of(pasted(lay_out(rows, style))).entries()
  expect entries.map(entry => (entry.id.number, entry.id.name)) == drawn.map(((number, name)) => {
    if are_numbers { (number, name) } else { (Text(""), Text("{number} {name}".trim())) }
  })
}
