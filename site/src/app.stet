import widgets/dialog
import widgets/shortcuts
import widgets/toasts
import widgets/tooltips
import ./results
import ./views/chart_screen { ChartScreen }
import ./views/export_step { ExportStep }
import ./views/map_step { MapStep }
import ./views/masthead { Masthead }
import ./views/paste_step { PasteStep }
import ./views/signs_step { SignsStep }
import ./views/stepper { Stepper }
import ./wizard
import ./workspace

type Shortcut = undo | redo

const commands: List<shortcuts.Command<Shortcut>> = [
  shortcuts.Command { id: Shortcut.undo, label: "Undo", keys: "mod+z" },
  shortcuts.Command { id: Shortcut.redo, label: "Redo", keys: "mod+shift+z" },
]

view Page() {
  var listener = shortcuts.Listener()

  fn press(key: KeyEvent) {
    match @listener.press(key, commands) {
      some(:undo) => workspace.undo_change()
      some(:redo) => workspace.redo_change()
      none => {}
    }
  }

  <div class="app" id="top" on.keydown={press(event)}>
    <Masthead/>
    <Stepper/>
    <main id="step" tabindex="-1">
      match wizard.step {
        _ if wizard.screen.has_chart => <ChartScreen/>
        :paste => <PasteStep/>
        :signs => <SignsStep/>
        :map => <MapStep/>
        :export => if results.finished is some(report) { <ExportStep report={report}/> }
      }
    </main>
    <dialog.ConfirmDialog/>
    <tooltips.Tooltips/>
    <toasts.ToastList/>
  </div>
}
