// Takes a table to replace the chart with, and says what's wrong with a bad one.
import icons { Icon }
import uploads
import extra/code_view
import widgets/dialog
import ../books/category { Category }
import ../firm/chart_table { Problem, read_table }
import ../results

pub view TableDialog(on.read: List<Category>, on.close) {
  var text = ""
  var problems = List<Problem>()

  fn read() -> List<Category>? {
    read_table(@text, results.chart) catch bad {
      @problems = bad.problems
      none
    }
  }

  action open_first(files: List<File>) {
    restart if running

    file = files.first() else return
    if await Files.read_text(file) is some(opened) and not opened.has(0) {
      @text = opened
      if read() is some(categories) { await on.read(categories) }
    } else {
      @problems = [Problem { line: 1, reason: "The file isn't UTF-8 text. Paste its cells here." }]
    }
  }

  <dialog.AlertDialog class="editing" aria-label="Replace the chart" on.close={on.close()}>
    <form on.submit={if read() is some(categories) { on.read(categories) }}>
      <hgroup>
        <h2>"Replace the chart"</h2>
        <p>"Paste or open a table with commas or tabs, headed Code, Category, Section, Side."</p>
      </hgroup>
      <uploads.DropZone on.files={open_first(value)}>
        <div class="field">
          <code_view.CodeField
            aria-label="Chart table"
            placeholder="Paste cells, or drop a CSV file."
            indent="\t"
            value={edit @text}
          />
        </div>
      </uploads.DropZone>
      if not @problems.is_empty() {
        <div role="alert">
          <strong class="danger">"This table was refused, and nothing has changed."</strong>
          <ul class="problems">
            for i, problem in @problems key i { <li>"Line {problem.line}: {problem.reason}"</li> }
          </ul>
        </div>
      }
      <footer>
        <uploads.FileButton
          class="apart"
          accept=".csv,.tsv,.txt"
          multiple={false}
          on.files={open_first(value)}
        >
          <Icon name={icons.folder_open}/>"Open a table"
        </uploads.FileButton>
        <button type="button" on.click={on.close()}>"Cancel"</button>
        <button class="primary">"Choose successors"</button>
      </footer>
    </form>
  </dialog.AlertDialog>
}
