// A guess at what parts a sheet's cells. The lines vote, and the headings can overrule them.
import ./amounts { stands_for_amount }
import ./grid { Grid }
import ./rows { Row, Separator, cut_rows }
import ./titles { is_dated_title, reads_as_prose }

const lines_to_sample = 200

pub fn guess_separator(lines: [Str]) -> Separator {
  sample = lines[..min(lines.size, lines_to_sample)]
  winner = vote(sample)
  challengers(winner).first_where(it => overrules(Grid(sample, it), winner)) else winner
}

// Picks the first separator that makes most lines look like accounts. Commas come last, because
// amounts have commas of their own.
fn vote(lines: [Str]) -> Separator {
  var best = Separator.tab, best_count = 0
  for separator in Separator.all {
    count = cut_rows(lines, separator).count(row => is_well_cut(row))

    // A title such as "At March 31, 2026" can pass for an account, so a narrow lead isn't enough.
    if count * 2 > best_count * 3 { (best, best_count) = (separator, count) }
  }

  best
}

// A total may have no name, and then an empty cell comes before its amount.
fn is_well_cut(row: Row) -> Bool {
  if row.looks_like_account() { return not is_dated_title(row) }
  row.cell(0).is_empty() and has_amount(row)
}

// The separators that can lose the vote unfairly, in the order that they're tried. Commas can lose
// to whatever is inside their cells. In a short sheet, a dated title and a dated heading are enough
// for single spaces to beat any other.
fn challengers(winner: Separator) -> List<Separator> {
  match winner {
    :comma => []
    :space => [:comma, :tab, :semicolon, :bar, :aligned]
    :tab | :semicolon | :bar | :aligned => [:comma]
  }
}

// Cut by the challenger, the sheet has headings, and the lines below them have amounts. That takes
// most of the lines for commas, and all of them otherwise. Lines with no digit don't count.
fn overrules(challenger: Grid, winner: Separator) -> Bool {
  if challenger.headings.over.is_empty() { return false }
  body = challenger.body().filter(row => row.text.bytes.any(byte => byte.is_digit()))
  if challenger.separator != :comma { return body.all(row => has_amount(row)) }

  // The comma in "Account;Balance, EUR" is only part of a heading.
  if winner != :space and challenger.above_body().any(row => has_stronger_separator(row)) {
    return false
  }

  // Under what could be a title, the comma in "Cash 1,200.00" is more likely the amount's own.
  may_be_title = challenger.headings.header.map(header => reads_as_prose(header)) else true
  with_amounts = body.count(row => {
    has_amount(row) and (not may_be_title or has_comma_outside_numbers(row.text))
  })

  with_amounts * 2 > body.size
}

fn has_amount(row: Row) -> Bool { row.cells.any(cell => stands_for_amount(cell)) }

fn has_stronger_separator(row: Row) -> Bool {
  row.cells.any(cell => ["\t", ";", "|", "  "].any(mark => cell.contains(mark)))
}

fn has_comma_outside_numbers(text: Str) -> Bool {
  for at, byte in text.bytes {
    is_inside = 0 < at < text.size - 1 and text[at - 1].is_digit() and text[at + 1].is_digit()
    if byte == ',' and not is_inside { return true }
  }

  false
}
