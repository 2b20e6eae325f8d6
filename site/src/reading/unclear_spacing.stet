// The lines on which single spaces don't show which column an amount is in.
import ./entry { is_called_total }
import ./grid { Grid }
import ./spaced { amount_in_name }
import ./titles { is_dated_title }

// Single spaces can't show an empty cell, and leave any bare digits but the last in the name. So a
// line with fewer amounts than another is unclear, and so is one with an amount left in its name.
pub fn unclearly_spaced(grid: Grid) -> Set<Int> {
  if grid.separator != :space { return Set() }
  accounts = grid.rows.filter(row => row.looks_like_account() and not is_dated_title(row))

  // A total, or a date such as "March 31, 2026", may be the only line with two numbers.
  widest = accounts
      .filter(row => not is_called_total(row.cell(0)) and not row.cell(1).ends_with(","))
      .map(row => row.cells.size)
      .max()
    else 0

  // A name can end in digits or a dash, as "Visa 4417" does. If most do, they're a column.
  endings = accounts.filter_map(row => amount_in_name(row.cell(0)))
  are_a_column = endings.size * 2 > accounts.size and endings.any(ending => ending != "-")

  unclear = accounts.filter(row => {
    if row.cells.size < widest { return true }
    ending = amount_in_name(row.cell(0)) else return false
    if ending == "-" { return are_a_column or widest > 2 }
    are_a_column or not ending.bytes.all(byte => byte.is_digit())
  })

  Set.of(unclear.map(row => row.line))
}
