// The field that holds the client's text, which can also come from a file.
import icons { Icon }
import uploads
import extra/code_view
import widgets/toasts
import ../results
import ../typing { is_keystroke }
import ../workspace

// That's some 20,000 accounts, and too few for the largest amounts to overflow a total.
const max_bytes = 1_000_000

fn refuse_as_too_large() {
  toasts.show("That's over 1 MB, which is too large for a trial balance.", kind: :error)
}

fn set_text(text: Str) {
  workspace.change(
    intake => intake.set_text(text),
    typed_in: if is_keystroke(results.source.text, text) { :pasted_text } else { none },
  )
}

action open_first(files: List<File>) {
  restart if running

  file = files.first() else return
  if Files.size(file) > max_bytes {
    refuse_as_too_large()
  } else if await Files.read_text(file) is some(text) and not text.has(0) {
    set_text(text)
  } else {
    toasts.show(
      "That file isn't UTF-8 text. Open it in a spreadsheet, and paste its cells here.",
      kind: :error,
    )
  }
}

pub view PasteBox() {
  // CodeField edits a var, so these tasks keep that var and the saved text in step.
  var typed = results.source.text

  task save_typing {
    restart on @typed

    if @typed.size > max_bytes {
      refuse_as_too_large()
      @typed = results.source.text
    } else if @typed != results.source.text {
      set_text(copy @typed)
    }
  }

  task follow_saved {
    restart on results.source.text

    @typed = results.source.text
  }

  live marks = results.doubtful_lines.map(line => code_view.Mark {
    line: line.row.line,
    start: 0,
    end: line.row.text.size,
  })

  <uploads.DropZone class="panel" on.files={open_first(value)}>
    <header>
      <h2>"The client's lines"</h2>
      <uploads.FileButton accept=".csv,.tsv,.txt" multiple={false} on.files={open_first(value)}>
        <Icon name={icons.folder_open}/>"Open a file"
      </uploads.FileButton>
    </header>
    <div class="field">
      <code_view.CodeField
        aria-label="Trial balance"
        placeholder="Paste cells, or drop a CSV file."
        indent="\t"
        marks={@marks}
        value={edit @typed}
      />
    </div>
  </uploads.DropZone>
}
