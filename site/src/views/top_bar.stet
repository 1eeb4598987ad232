import icons { Icon }
import ../dialogs
import ../document
import ./assumption_sliders { AssumptionsButton }
import ./plan_menu { PlanMenu }

pub view TopBar() {
  <header>
    <hgroup>
      <h1>"Squad Staffing Grid"</h1>
      <p>"Pick a project, drag it across people’s weeks, and watch the launch dates move."</p>
    </hgroup>
    <div class="actions">
      <button
        class="ghost icon"
        aria-label="Undo"
        data-tip="Undo"
        disabled={not document.can_undo}
        on.click={document.undo_change()}
      >
        <Icon name={icons.undo_2}/>
      </button>
      <button
        class="ghost icon"
        aria-label="Redo"
        data-tip="Redo"
        disabled={not document.can_redo}
        on.click={document.redo_change()}
      >
        <Icon name={icons.redo_2}/>
      </button>
      <AssumptionsButton/>
      <PlanMenu/>
      <button
        class="ghost icon"
        aria-label="How it works"
        data-tip="How it works"
        data-tip-keys="?"
        on.click={dialogs.open(:help)}
      >
        <Icon name={icons.circle_question_mark}/>
      </button>
    </div>
  </header>
}
