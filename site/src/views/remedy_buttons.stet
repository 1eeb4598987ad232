import icons { Icon }
import widgets/toasts
import ../document
import ../presses
import ../rules/burndown { Burndown, burn_down }
import ../rules/calendar { PlanDate }
import ../rules/ending { ending_from }
import ../rules/forecast { Forecast }
import ../rules/plan { Plan }
import ../rules/project { Project }
import ../rules/remedies
import ../words

pub view FillButton(project: Project) {
  <button class="link" aria-label="Fill the gap in {project.name}" on.click={fill(project)}>
    "Fill the gap"
  </button>
}

fn fill(project: Project) {
  if not presses.may_change_cells { return }
  before = document.plan.painted_cells()
  document.change(plan => remedies.fill_shortfall(edit plan, project.id))
  added = document.plan.painted_cells() - before
  lead = if added == 0 {
    "Nothing was painted."
  } else {
    "Painted {added.with_noun("free cell", "free cells")}."
  }

  toasts.show("{lead} {outcome(document.plan, project)}", duration: 8s)
}

fn outcome(plan: Plan, project: Project) -> Text {
  burndown = burn_down(plan, project)
  match ending_from(plan, project, burndown).date() {
    some(date) => "{project.name} now finishes on {words.weekday_date(date)}."
    none => "{project.name} is still short, as {obstacle(plan.start, burndown)}."
  }
}

// Filling doesn't hurry earlier work, so people may well be free before the stage can start.
fn obstacle(start: PlanDate, burndown: Burndown) -> Text {
  stage = burndown.shortfall.open_stage() else panic("a project that falls short has work left")
  span = burndown.spans().first_where(it => it.stage == stage)
    else return "the plan ends before {stage.activity} can start"
  opening = words.weekday_date(calendar.first_day(start, span.first))
  "no {stage.worker} is free from {opening}, when {stage.activity} can start"
}

pub view FreeButton(forecast: Forecast) {
  count = remedies.count_cells_to_free(forecast)

  if count > 0 {
    <button class="small" on.click={free(count, remedies.count_cells_to_keep(forecast))}>
      <Icon name={icons.eraser}/>"Free {count.with_noun("wasted cell", "wasted cells")}"
    </button>
  }
}

fn free(count: Int, kept: Int) {
  if not presses.may_change_cells { return }
  document.change(plan => remedies.free_wasted_cells(edit plan))
  freed = "Freed {count.with_noun("cell", "cells")}. No finish date moved."
  if kept == 0 {
    toasts.show(freed)
  } else {
    waiting = kept.with_noun("cell that waits", "cells that wait")
    toasts.show("{freed} Kept {waiting} on a project with no finish date.", duration: 8s)
  }
}
