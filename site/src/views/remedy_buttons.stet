import icons { Icon }
import widgets/toasts
import ../document
import ../rules/burndown { burn_down }
import ../rules/calendar
import ../rules/forecast { Forecast }
import ../rules/plan { Plan, Project }
import ../rules/remedies
import ../words

pub view FillButton(project: Project) {
  <button class="link" aria-label="Fill the gap in {project.name}" on.click={fill(project)}>
    "Fill the gap"
  </button>
}

fn fill(project: Project) {
  before = document.plan.painted_cells()
  document.change(plan => remedies.fill_shortfall(edit plan, project.id))
  added = document.plan.painted_cells() - before
  lead = if added == 0 {
    "Nothing was painted."
  } else {
    "Painted {added.with_noun("free cell", "free cells")}."
  }

  toasts.show("{lead} {outcome(document.plan, project)}", duration: 8s)
}

fn outcome(plan: Plan, project: Project) -> Text {
  burndown = burn_down(project, plan.rows, plan.halves(), plan.assumptions)
  if burndown.shortfall.open_stage() is some(stage) {
    return "{project.name} is still short, as no {stage.worker} is free in time."
  }

  finish = burndown.finish() else panic("a project with no shortfall has finished")
  "{project.name} now finishes on {words.weekday_date(calendar.last_day(plan.start, finish))}."
}

pub view FreeButton(forecast: Forecast) {
  count = remedies.count_wasted_cells(forecast)

  if count > 0 {
    <button class="small" on.click={free(count)}>
      <Icon name={icons.eraser}/>"Free {count.with_noun("wasted cell", "wasted cells")}"
    </button>
  }
}

fn free(count: Int) {
  document.change(plan => remedies.free_wasted_cells(edit plan))
  toasts.show("Freed {count.with_noun("cell", "cells")}. No finish date moved.")
}
