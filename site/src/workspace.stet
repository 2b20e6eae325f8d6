// What's saved in the browser. Every change to it goes through here.
import json { Json }
import storage
import ./intake { Intake }
import ./mapping/rule_book { RuleBook }

data Workspace { intake: Intake }
Workspace is Json

live saved = storage.slot("workspace", Workspace { intake: Intake { book: RuleBook.standard() } })

pub live current = @saved.value.intake

pub fn change(make_change: pure fn(edit Intake)) {
  @saved.change(workspace => make_change(edit workspace.intake))
}
