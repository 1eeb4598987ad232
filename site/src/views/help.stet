import widgets/dialog
import widgets/shortcuts
import ../commands
import ../dialogs
import ../document
import ../rules/clearing { days_until_old }
import ./legend { Legend }

pub view Help() {
  <dialog.Sheet side={:right} aria-label="How it works" on.close={dialogs.close()}>
    <div class="help">
      <header><h2>"How it works"</h2><button on.click={dialogs.close()}>"Close"</button></header>
      <h3>"Painting"</h3>
      <p>
        "Each cell is half a week of one person, which is 2.5 days or 20 hours. "
        "Drag to paint a block, and press Escape to call it off. "
        "Hold Shift as you begin, or turn on Split cells, to share a cell among up to three projects. "
        "Click a name to edit that person or project."
      </p>
      <Legend/>
      <Rules/>
      <Carrying/>
      <h3>"Replacing the plan"</h3>
      <p>
        "Starting over or opening a file asks first, if the plan has any people or projects to lose. "
        "Undo brings the old plan back, but it keeps only the last {document.max_undo_steps} changes, "
        "counting that one. It forgets them all if you reload, or another tab changes the plan."
      </p>
      <h3>"Keys"</h3>
      <p>"In the grid, the arrows move, Shift and the arrows mark a block, and Space paints."</p>
      <shortcuts.Sheet commands={commands.all}/>
    </div>
  </dialog.Sheet>
}

view Carrying() {
  <h3>"Carrying the plan forward"</h3>
  <p>
    "A red line marks today, but the forecast counts weeks that have passed until you choose "
    "Carry forward in the Plan menu. That starts the plan in a later week, and lets you correct the "
    "days that are left. Paint, time off and targets keep their dates, and newcomers keep their "
    "practice. If you correct nothing, no finish moves."
  </p>
  <p>
    "A project with nothing left has launched, and giving it days reopens it. While a finish "
    "differs from the one just before the latest carry, its lane says what it was."
  </p>
  <h3>"Clearing old launches"</h3>
  <p>
    "Carry forward lists the projects that already say “Launched”, with a date at least "
    "{days_until_old} days before the new start. Saving removes those that you leave ticked, and "
    "Undo brings them back, within its limit of {document.max_undo_steps} changes. One that’s still "
    "painted in the weeks that stay is kept, since clearing its paint could move another finish. "
    "Erase that paint, or remove the project in its own form."
  </p>
}

view Rules() {
  costs = document.plan.assumptions

  <h3>"Work that must come first"</h3>
  <p>
    "Design, building and testing go in that order, and each opens in the half week after the "
    "last one ends. Only people with the open stage’s skill get anything done."
  </p>
  <h3>"Divided attention"</h3>
  <p>
    "A split cell is shared equally, and each project after the first takes "
    "{costs.switching_cost}% off every share. That’s so even if the other share is wasted."
  </p>
  <h3>"Learning time"</h3>
  <p>
    "Someone who doesn’t know a project starts at {costs.starting_pace}% of full pace, and is up "
    "to speed after {costs.learning_weeks.with_noun("week", "weeks")} of full-time work on it. "
    "Waiting teaches them nothing."
  </p>
  <h3>"Filling the gap"</h3>
  <p>
    "This paints free people onto a project that falls short. It prefers someone who knows the "
    "project, and then whoever has the most time on it: their carried practice, plus 2.5 days for "
    "each of their cells that has the project."
  </p>
  <h3>"Freeing wasted cells"</h3>
  <p>
    "This erases the cells that do no good at all, and moves no finish. It keeps any that wait on "
    "earlier work for a project with no finish date, since filling the gap may put them to work."
  </p>
  <h3>"What holds up a launch"</h3>
  <p>
    "It’s the skill in which one more person, who knew the project and was always free, would "
    "help most. If the project finishes, that means saving the most time. If it falls short, it "
    "means leaving the least work undone, and then finishing soonest. If nobody more would cut "
    "the shortfall, it’s whatever holds up the work before the stage that can’t start."
  </p>
}
