// What's saved in the browser, and its history. Every change to it goes through here.
import json { Json }
import storage
import extra/undo { History }
import ./books/chart { Chart }
import ./firm/chart_change { ChartChange }
import ./firm/firm_file { FirmFile }
import ./intake { Intake }
import ./mapping/rule_book { RuleBook }
import ./old_ids { upgrade_ids }
import ./wizard { Screen }

// `firm_book` has the rules that a new client starts with, if they aren't the standard ones.
// `has_old_ids` is missing from what earlier versions saved, which old_ids.stet brings up to date.
data Workspace {
  intake: Intake,
  firm_book: RuleBook? = none,
  has_old_ids: Bool = true,
  chart: Chart = Chart.standard(),
}

Workspace is Json

fn read_workspace(text: Str) -> Workspace? {
  var workspace = try json.try_decode<Workspace>(text)
  if workspace.has_old_ids { upgrade_ids(edit workspace.intake) }
  Workspace { ..workspace, has_old_ids: false }
}

fn Workspace.starting_book(self) -> RuleBook { @firm_book else RuleBook.standard_for(@chart) }

fn Workspace.fresh_intake(self) -> Intake { Intake(@starting_book()) }

// Undo returns to the screen where a change was made, so that what it takes back can be seen.
data Snapshot { workspace: Workspace, screen: Screen }

pub type Field = client_name | pasted_text

const undo_steps = 100

// Undoing across another tab's change would erase that change.
live saved = storage.slot(
  "workspace",
  Workspace { intake: Intake(RuleBook.standard()), has_old_ids: false },
  from_text: read_workspace,
  on.outside_change: forget_history(),
)

var history = History<Snapshot>.new(undo_steps)
var last_typed_in: Field? = none

pub live current = @saved.value.intake
pub live chart = @saved.value.chart
pub live firm_book = @saved.value.firm_book
pub live has_work = @current != @saved.value.fresh_intake()
pub live can_undo = @history.can_undo()
pub live can_redo = @history.can_redo()

// A run of keystrokes in one field is undone as a whole.
pub fn change(make_change: pure fn(edit Intake), typed_in: Field? = none) {
  change_workspace(workspace => make_change(edit workspace.intake), typed_in)
}

pub fn start_new_client() {
  change_workspace(workspace => workspace.intake = workspace.fresh_intake())
}

pub fn keep_rules_for_new_clients() {
  change_workspace(workspace => workspace.firm_book = workspace.intake.book)
}

// A change that was worked out for one chart isn't made to another, which a second tab just saved.
pub fn change_chart(wanted: ChartChange) {
  seen = copy @chart
  change_workspace(workspace => if workspace.chart == seen {
    wanted.apply(edit workspace.chart, edit workspace.intake, edit workspace.firm_book)
  })
}

pub fn firm_file() -> FirmFile {
  FirmFile { chart: @chart, book: @saved.value.starting_book() }
}

pub fn open_firm_file(file: FirmFile) {
  change_workspace(workspace => {
    (workspace.chart, workspace.firm_book) = (file.chart, file.book)
    workspace.intake = workspace.fresh_intake()
  })
}

pub fn undo_change() { travel((steps, snapshot) => steps.undo(edit snapshot)) }

pub fn redo_change() { travel((steps, snapshot) => steps.redo(edit snapshot)) }

fn change_workspace(make_change: pure fn(edit Workspace), typed_in: Field? = none) {
  before = Snapshot { workspace: @saved.value, screen: wizard.screen }
  @saved.change(workspace => make_change(edit workspace))
  if @saved.value == before.workspace { return }
  if typed_in is none or typed_in != @last_typed_in { @history.record(before) }
  @last_typed_in = typed_in
}

fn travel(move: pure fn(edit History<Snapshot>, edit Snapshot) -> Bool) {
  var snapshot = Snapshot { workspace: @saved.value, screen: wizard.screen }
  if not move(edit @history, edit snapshot) { return }
  @saved.set(snapshot.workspace)
  @last_typed_in = none
  if snapshot.screen != wizard.screen { wizard.show(snapshot.screen) }
}

fn forget_history() {
  @history.clear()
  @last_typed_in = none
}
