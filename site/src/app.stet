import widgets/toasts
import widgets/tooltips
import ./results
import ./views/export_step { ExportStep }
import ./views/map_step { MapStep }
import ./views/masthead { Masthead }
import ./views/paste_step { PasteStep }
import ./views/signs_step { SignsStep }
import ./views/stepper { Stepper }
import ./wizard

view Page() {
  <div class="app" id="top">
    <Masthead/>
    <Stepper/>
    <main id="step" tabindex="-1">
      match wizard.step {
        :paste => <PasteStep/>
        :signs => <SignsStep/>
        :map => <MapStep/>
        :export => if results.finished is some(report) { <ExportStep report={report}/> }
      }
    </main>
    <tooltips.Tooltips/>
    <toasts.ToastList/>
  </div>
}
