// Opening a client that an earlier version of the page saved. Those versions took any name's first
// digits for its number, and counted some lines that are now doubted, so they filed some decisions
// under other ids.
import ./books/account { AccountId }
import ./intake { Intake }
import ./reading/entry { read_id }
import ./reading/layout { Layout }
import ./reading/numbers { is_account_number }
import ./reading/refiling { Refiling, filed_lines }
import ./reading/sheet { Reading, Sheet }

// A number can decide a side, so if any id changes, the signs have to be confirmed again.
pub fn upgrade_ids(edit intake: Intake) {
  layout = intake.source.layout()
  new_ids = new_ids_of(intake.source.sheet(layout), layout)
  if new_ids.all((old_id, id) => old_id == id) { return }
  intake.refile(Refiling { new_ids, departed: [] })
}

// Takes each line's old id to the one that it has now. The accounts were numbered first.
fn new_ids_of(sheet: Sheet, layout: Layout) -> Map<AccountId, AccountId> {
  var repeats = Map<AccountId, Int>(), new_ids = Map<AccountId, AccountId>()
  filed = filed_lines(sheet, layout)
  for takes_accounts in [true, false] {
    for i, line in sheet.lines {
      id = read_id(line.row, layout, not layout.roles.has(:number))
      if was_account(line.reading, id) != takes_accounts { continue }
      edit repeat = repeats.get_or_insert(id, 0)
      new_ids[AccountId { ..id, repeat }] = filed[i].id
      repeat += 1
    }
  }

  new_ids
}

fn was_account(reading: Reading, old_id: AccountId) -> Bool {
  reading is :account(_) | :doubtful(:subtotal | :repeat(_))
    or (reading == :doubtful(:wrong_total) and is_account_number(old_id.number))
}
