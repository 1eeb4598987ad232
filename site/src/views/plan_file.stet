// Keeping a plan as a file, and opening one again.
import json
import uploads
import widgets/dialog
import ../dialogs { Replacement }
import ../document
import ../rules/plan { Plan }
import ./replacement { propose }

pub fn download() {
  Files.download(
    Files.from_bytes("staffing-plan.json", "application/json", json.encode(document.plan))
  )
}

pub view OpenFile() {
  var was_refused = false

  action open(file: File) {
    restart if running

    text = await Files.read_text(file)
    plan = json.try_decode<Plan>(text else "") else {
      @was_refused = true
      return
    }

    propose(Replacement { plan })
  }

  <dialog.Dialog aria-label="Open a file" on.close={dialogs.close()}>
    <div class="stack">
      <h2>"Open a file"</h2>
      <uploads.DropZone class="empty" on.files={for file in value { open(file) }}>
        <p>"Drop a downloaded plan here. You’re asked before it replaces any of your work."</p>
        <uploads.FileButton
          accept=".json"
          multiple={false}
          on.files={for file in value { open(file) }}
        >
          "Choose a file"
        </uploads.FileButton>
      </uploads.DropZone>
      if @was_refused {
        <p class="danger" role="alert">
          "That file isn’t a plan from this page, so nothing has changed."
        </p>
      }
      <button on.click={dialogs.close()}>"Cancel"</button>
    </div>
  </dialog.Dialog>
}
