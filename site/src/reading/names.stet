// Whether a sheet has its account numbers in its names. "1099 Contractors" can't say so by itself.
import ./amounts { is_amount }
import ./entry { cut_number, is_called_total, text_in }
import ./grid { Grid }
import ./layout { Layout }
import ./rows { Row }
import ./titles { is_dated_title }

// At least half of the names that have amounts begin with a number, not counting totals.
pub fn are_names_numbered(grid: Grid, layout: Layout) -> Bool {
  if layout.roles.has(:number) { return false }

  var numbered = List<read Row>(), plain = List<read Row>()
  for row in grid.body() {
    if row.cells == grid.headings.header?.cells { continue }
    if cut_number(text_in(row, layout, :name)) is none {
      plain.push(row)
    } else {
      numbered.push(row)
    }
  }

  // Reading amounts is slow, so the larger kind is only counted until it's sure to be ahead.
  enough = min(numbered.size, plain.size) + 1
  count_with_amounts(numbered, layout, enough) >= count_with_amounts(plain, layout, enough)
}

fn count_with_amounts(rows: [read Row], layout: Layout, enough: Int) -> Int {
  var count = 0
  for row in rows {
    if count == enough { break }
    name = text_in(row, layout, :name)
    if name.is_empty() or is_called_total(name) or is_dated_title(row) { continue }
    if layout.roles.any(role => role.is_amount and is_amount(text_in(row, layout, role))) {
      count += 1
    }
  }

  count
}
