// Asks where each old category goes, before a removal or a replacement.
import widgets/dialog
import ../books/category { CategoryId }
import ../firm/succession { Succession }
import ../firm/usage { Usage }
import ../workspace
import ./successors_table { SuccessorsTable }

pub view SuccessionDialog(asked: Succession, named: Map<CategoryId, Usage>, accept: Str, on.close) {
  var succession = asked

  fn confirm() {
    workspace.change_chart(@succession.change())
    on.close()
  }

  title = if asked.leaving is [only] {
    "Where does {only.label} go?"
  } else {
    "Where does each old category go?"
  }

  <dialog.AlertDialog class="editing roomy" aria-label={title} on.close={on.close()}>
    <div class="stack">
      <hgroup>
        <h2>{title}</h2>
        <p>
          "Rules and decisions follow a category to its successor. With none it's missing, "
          "and the accounts that they would place wait."
        </p>
      </hgroup>
      <div class="rows">
        <SuccessorsTable
          label="Successors"
          leaving={asked.leaving}
          named={named}
          chart={asked.next}
          answers={@succession.answers}
          on.answer={@succession.answer(value.0, value.1)}
        />
      </div>
      <footer class="row">
        <span class="muted apart" role="status">
          "{@succession.answers.size} of {asked.leaving.size} answered"
        </span>
        <button on.click={on.close()}>"Cancel"</button>
        <button class="primary" on.click={confirm()}>{accept}</button>
      </footer>
    </div>
  </dialog.AlertDialog>
}
