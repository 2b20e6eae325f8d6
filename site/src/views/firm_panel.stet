// Passing the chart and the starting rules between colleagues.
import browser
import icons { Icon }
import uploads
import widgets/dialog
import widgets/toasts
import ../firm/firm_file { FirmFile }
import ../workspace

action open_first(files: List<File>) {
  skip if running

  chosen = files.first() else return
  text = await Files.read_text(chosen)
  file = FirmFile.read(text else "") else {
    toasts.show("That isn't a firm file, or it's damaged. Nothing has changed.", kind: :error)
    return
  }

  categories = file.chart.categories.size.with_noun("category", "categories")
  contents = "Its {categories} and {file.book.rules.size.with_noun("rule", "rules")}"
  if await dialog.confirm(
    "Open this firm file?",
    "{contents} will replace yours. This client's lines, rules and decisions will be cleared.",
    accept: "Replace and start a new client",
    is_destructive: true,
  ) {
    workspace.open_firm_file(file)
    toasts.show("The firm file is open, with a new client.", kind: :success)
  }
}

pub view FirmPanel() {
  <uploads.DropZone class="panel" on.files={open_first(value)}>
    <header>
      <div>
        <h2>"For colleagues"</h2>
        <span class="muted">
          "The firm file has the chart, the successors and the starting rules, and no client's data."
        </span>
      </div>
      <div class="row">
        <uploads.FileButton accept=".json" multiple={false} on.files={open_first(value)}>
          <Icon name={icons.folder_open}/>"Open a firm file"
        </uploads.FileButton>
        <button on.click={Files.download(File([workspace.firm_file().write()], "firm.json"))}>
          <Icon name={icons.download}/>"Download the firm file"
        </button>
      </div>
    </header>
  </uploads.DropZone>
}
