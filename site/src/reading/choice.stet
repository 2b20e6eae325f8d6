// A sheet can't always say which of its columns hold the balances, so the accountant is asked.
import json { Json }
import ../books/money { Side }
import ./amounts { is_formula_error, read_amount }
import ./columns { ColumnId, WholeColumn }
import ./entry { text_in }
import ./layout { Balances, Layout, Role, reads_just }
import ./numbers { is_year }
import ./sheet { Line, Sheet }

// An answer is filed under the columns that it was given for, and only counts for those.
pub data Answer { columns: List<ColumnId>, balances: Balances }
pub Answer is Json

pub fn Answer.fits(self, columns: [WholeColumn]) -> Bool {
  claim result
    == (@columns.size == columns.size and every i, column in columns { @columns[i] == column.id })

  @columns == columns.map(column => column.id)
}

// The columns that were chosen, with the debits first, or none if one wasn't there to choose.
fn Answer.chosen(self) -> List<ColumnId>? {
  match @balances {
    :column(index) => [try @column_at(index)]
    :pair(debit, credit) => [try @column_at(debit), try @column_at(credit)]
  }
}

fn Answer.column_at(self, index: Size) -> ColumnId? {
  @columns.first_where(id => id.index == index)
}

spec fn has_columns(sheet: Sheet, balances: Balances) -> Bool {
  match balances {
    :column(index) => sheet.whole_columns.any(it => it.id.index == index)
    :pair(debit, credit) => sheet.whole_columns.any(it => it.id.index == debit)
      and sheet.whole_columns.any(it => it.id.index == credit)
  }
}

// A choice that's made has the columns that are used, with the debits first.
pub type Choice = needless | open | made(List<ColumnId>)

pub fn Choice.of(sheet: Sheet, layout: Layout, answer: read Answer?) -> Choice {
  // Only the accountant makes a choice, for these very columns, and it's the one that's read.
  claim (result is :made(_))
    == (answer is some(given)
      and given.fits(sheet.whole_columns)
      and has_columns(sheet, given.balances)
      and reads_just(layout, given.balances))

  // The columns that the exports will name are the sheet's own, and are just those that are read.
  claim if result is :made(used) {
    used.all(id => sheet.whole_columns.any(column => column.id == id)) and match used {
      [only] => reads_just(layout, :column(only.index))
      [debit, credit] => reads_just(layout, :pair(debit.index, credit.index))
      else => false
    }
  }

  // Without one, no column of amounts is passed over for another.
  claim if result is :needless and layout.roles.any(role => role.is_amount) {
    every column in sheet.whole_columns {
      column.amounts.is_empty()
        or layout.role(column.id.index) is :number | :balance | :debit | :credit
    }
  }

  // Nor is a column read for one side while its heading names the other.
  claim if result is :needless {
    every column in sheet.whole_columns {
      match layout.role(column.id.index) {
        :debit => column.id.side() != Side.credit
        :credit => column.id.side() != Side.debit
        else => true
      }
    }
  }

  if answer is some(given)
      and given.fits(sheet.whole_columns)
      and layout.balances() == given.balances {
    if given.chosen() is some(used) { return :made(used) }
  }

  if sheet.whole_columns.any(column => is_against_heading(column.id, layout)) { return :open }
  if may_be_two_balances(sheet, layout) { return :open }
  has_spare = sheet.whole_columns.any(column => {
    role = layout.role(column.id.index)
    not column.amounts.is_empty() and role != :number and not role.is_amount
  })

  if not has_spare { return :needless }
  if layout.roles.any(role => role.is_amount) { return :open }

  // The page uses none of the amounts, as when they're all called opening balances.
  match on_offer(sheet, layout).map(column => column.id.side()) {
    [_] => :needless
    [some(left), some(right)] if left != right => :needless
    else => :open
  }
}

fn is_against_heading(column: ColumnId, layout: Layout) -> Bool {
  (layout.role(column.index), column.side()) is (:debit, some(:credit)) | (:credit, some(:debit))
}

// Two columns that aren't headed by their sides have to take turns, and not be headed by years.
fn may_be_two_balances(sheet: Sheet, layout: Layout) -> Bool {
  unsided = sheet.whole_columns.filter(column => {
    layout.role(column.id.index) is :debit | :credit and column.id.side() is none
  })

  if unsided.is_empty() { return false }
  unsided.any(column => column.id.headings.last() is some(heading) and is_year(heading))
    or sheet.entries().any(entry => entry.stated.amount != 0 and entry.stated.credit != 0)
    or sheet.lines.any(line => has_two_unread_balances(line, layout))
}

// A line such as "Cash, 5 Dr, 4 Dr" or "Cash, #REF!, 4" can't be read as a pair, but may be two
// years.
fn has_two_unread_balances(line: Line, layout: Layout) -> Bool {
  line.reading is :doubtful(:unreadable(_)) and [Role.debit, :credit].all(role => {
    cell = text_in(line.row, layout, role)
    is_formula_error(cell) or (read_amount(cell, layout.decimal) is some(it) and it.amount != 0)
  })
}

// Names them by position and heading, as in "column 5, End Balance".
pub fn name_columns(columns: [ColumnId]) -> Text {
  names = columns.map(id => {
    "column {id.index + 1}, {if id.headings.is_empty() { "with no heading" } else { id.heading() }}"
  })

  names.join(", and ")
}

// The columns to choose from.
pub fn on_offer(sheet: Sheet, layout: Layout) -> List<WholeColumn> {
  sheet.whole_columns.filter(column => {
    role = layout.role(column.id.index)
    role.is_amount or (column.id.is_for_amounts and role != :number)
  })
}

// One column holds the balances. Of two, the left has the debits unless a heading says otherwise.
pub fn balances_in(ticked: [ColumnId]) -> Balances? {
  match ticked {
    [only] => :column(only.index)
    [left, right] if left.side() == right.side() and left.side() is not none => none
    [left, right] if left.side() is some(:credit) or right.side() is some(:debit) =>
      :pair(right.index, left.index)
    [left, right] => :pair(left.index, right.index)
    else => none
  }
}
