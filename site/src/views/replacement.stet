// Putting another plan in place of this one. After a reload that can't be undone, so it asks first.
import widgets/dialog
import widgets/toasts
import ../dialogs { Replacement }
import ../document
import ./plan_file

pub fn propose(replacement: Replacement) {
  // Without an answer, no person or project is lost.
  spec was = old document.plan
  claim before document.commit(_) { was.rows.size == 0 and was.projects.size == 0 }

  present = document.plan
  is_blank = present.rows.is_empty() and present.projects.is_empty()
  if is_blank or present == replacement.plan {
    carry_out(replacement)
  } else {
    dialogs.open(:replace(replacement))
  }
}

fn carry_out(replacement: Replacement) {
  if replacement.plan != document.plan {
    document.commit(replacement.plan)
    if replacement.notice is some(text) { toasts.show(text) }
  }

  dialogs.close()
}

pub view ReplaceQuestion(replacement: Replacement) {
  people = document.plan.rows.size.with_noun("person", "people")
  projects = document.plan.projects.size.with_noun("project", "projects")

  <dialog.AlertDialog
    aria-label="Replace this plan?"
    aria-describedby="at-stake"
    on.close={dialogs.close()}
  >
    <form>
      <h2>"Replace this plan?"</h2>
      <p id="at-stake">
        "It has {people} and {projects}. Undo brings it back, but keeps only the last "
        "{document.max_undo_steps} changes, counting this one, and none after a reload. So download "
        "it if you may want it again."
      </p>
      <footer>
        <button type="button" on.click={plan_file.download()}>"Download"</button>
        <button type="button" autofocus on.click={dialogs.close()}>"Cancel"</button>
        <button type="button" class="danger" on.click={carry_out(replacement)}>"Replace"</button>
      </footer>
    </form>
  </dialog.AlertDialog>
}
