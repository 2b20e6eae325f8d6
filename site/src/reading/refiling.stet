// Accounts of one number and name are told apart by their order, which a change to the sheet can
// upset. This follows each through the change, so that its decisions don't pass to a namesake.
import json { Json }
import ../books/account { AccountId }
import ./entry { cut_number, read_id }
import ./layout { Layout }
import ./sheet { Sheet }

// A line, and the id that any decisions about it are filed under.
pub data FiledLine { id: AccountId, text: Text }
pub FiledLine is Json

// A change to other lines can make a name's first digits its number, so it's one name either way.
fn name_of(id: AccountId) -> AccountId {
  if id.number.is_empty() and cut_number(id.name) is some(numbered) { return numbered }
  AccountId { ..id, repeat: 0 }
}

// A line that's blank, doubted or left out may be an account again, so it gets a spare id.
pub fn filed_lines(sheet: Sheet, layout: Layout) -> List<FiledLine> {
  var ids = SpareIds.after(sheet.entries().map(entry => entry.id))
  sheet.lines.map(line => FiledLine {
    id: if line.reading is :account(entry) {
      entry.id
    } else {
      ids.next(read_id(line.row, layout, sheet.names_are_numbered))
    },
    text: line.row.text,
  })
}

type SpareIds { taken: Map<AccountId, Int> = Map() }

fn SpareIds.after(ids: [AccountId]) -> SpareIds {
  var spare = SpareIds {}
  for id in ids { _ = spare.next(id) }
  spare
}

fn SpareIds.next(edit self, namesake: AccountId) -> AccountId {
  edit taken = @taken.get_or_insert(name_of(namesake), 0)
  taken += 1
  AccountId { ..namesake, repeat: taken - 1 }
}

// `new_ids` says where each line's decisions go. `departed` has the lines that are no longer on the
// sheet, whose decisions are kept in case they come back.
pub data Refiling { new_ids: Map<AccountId, AccountId>, departed: List<FiledLine> }

pub fn Refiling.of(
  before: [FiledLine],
  departed: [FiledLine],
  after: [FiledLine],
  decided: Set<AccountId>,
) -> Refiling {
  names = Set.of(decided.into_list().map(id => name_of(id)))
  (shown, now) = (by_name(before, names), by_name(after, names))
  gone = by_name(departed, names)

  var refiling = Refiling { new_ids: Map(), departed: [] }
  for name in names {
    lines = now.get(name) else []
    left = refiling.follow(shown.get(name) else [], gone.get(name) else [], lines)

    // If all of a name's lines go, those with no decision are needed too, to tell the rest by.
    var spare = SpareIds.after(lines.map(line => line.id))
    for line in left.filter(line => lines.is_empty() or decided.has(line.id)) {
      id = spare.next(name)
      refiling.new_ids[line.id] = id
      refiling.departed.push(FiledLine { ..line, id })
    }
  }

  refiling
}

fn by_name(lines: [FiledLine], names: Set<AccountId>) -> Map<AccountId, List<FiledLine>> {
  var groups = Map<AccountId, List<FiledLine>>()
  for line in lines {
    if names.has(name_of(line.id)) { groups.get_or_insert(name_of(line.id), []).push(line) }
  }

  groups
}

// Pairs one name's old lines with its new ones, and returns the old ones that are left. A line is
// more likely a correction of one that was just there than the return of one that had gone.
fn Refiling.follow(
  edit self,
  shown: [FiledLine],
  gone: [FiledLine],
  now: [FiledLine],
) -> List<FiledLine> {
  var unknown = @pair_by_text(shown, now)
  if @pair_as_corrections(shown, unknown) { unknown = [] }
  unknown = @pair_by_text(gone, unknown)
  if shown.is_empty() { _ = @pair_as_corrections(gone, unknown) }
  @unpaired(shown + gone)
}

// Returns the new lines that are left.
fn Refiling.pair_by_text(edit self, earlier: [FiledLine], now: [FiledLine]) -> List<FiledLine> {
  var by_text = Map<Text, List<AccountId>>(), unknown = List<FiledLine>()
  for line in reverse earlier { by_text.get_or_insert(line.text, []).push(line.id) }
  for line in now {
    if by_text.get_or_insert(line.text, []).pop() is some(id) {
      @new_ids[id] = line.id
    } else {
      unknown.push(line)
    }
  }

  unknown
}

// Lines only pass for corrections if there are as many as there were.
fn Refiling.pair_as_corrections(edit self, earlier: [FiledLine], now: [FiledLine]) -> Bool {
  changed = @unpaired(earlier)
  if changed.size != now.size { return false }
  for i, line in changed { @new_ids[line.id] = now[i].id }
  true
}

fn Refiling.unpaired(self, lines: [FiledLine]) -> List<FiledLine> {
  lines.filter(line => not @new_ids.has(line.id))
}

// A decision that an earlier version of the page saved may have no line. That stays where it is,
// unless a line needs its id.
pub fn Refiling.apply<T: Copy>(self, decisions: Map<AccountId, T>) -> Map<AccountId, T> {
  taken = Set.of(@new_ids.values())
  var refiled = Map<AccountId, T>()
  for id, decision in decisions {
    if @new_ids.get(id) is some(new_id) {
      refiled[new_id] = decision
    } else if not taken.has(id) {
      refiled[id] = decision
    }
  }

  refiled
}
