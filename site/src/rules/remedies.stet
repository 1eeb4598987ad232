// Changes that the page can make for the product lead.
import ./assumptions { Assumptions }
import ./burndown { burn_down }
import ./cell { ProjectId }
import ./definition {
  Job, at_newcomers_pace, discounted, effort_at, finish_of, job_of, keep_step, left_at, painted,
  practice_at, same_finish, team_effort, undivided, work_never_grows,
}
import ./forecast { Forecast, Share, is_forecast_of, predict, share_follows }
import ./plan { Plan, Project, Row, is_repainted }
import ./step { has_ready_skill, is_ready, ready_work }
import ./work { Skill }

part proofs/remedies

// Paints the project into the earliest free cells where it would count, until it finishes or there
// are none. It never takes anyone from other work or from time off.
pub fn fill_shortfall(edit plan: Plan, id: ProjectId) {
  claim only_fills(old plan, plan, id)
  claim every chosen in plan.projects { chosen.id != id or has_no_opening(plan, chosen) }

  project = plan.project(id) else return
  loop {
    invariant only_fills(old plan, plan, id)

    (row, half) = next_opening(plan, project) else return
    plan.dab(row, half, :fill(project.id))
  }
}

// Each cell is as it was, or else it was free and now has just this project.
spec fn only_fills(before: Plan, after: Plan, id: ProjectId) -> Bool {
  is_repainted(before, after) and every row in 0..before.rows.size {
    every half in 0..before.weeks * 2 {
      (was, now) = (before.rows[row].cells[half], after.rows[row].cells[half])
      now == was or (was.is_free() and now.projects == [id])
    }
  }
}

// If the project falls short, nobody who could do the stage where it stops is free while that's
// open.
spec fn has_no_opening(plan: Plan, project: Project) -> Bool {
  every row in 0..plan.rows.size {
    every half in 0..plan.weeks * 2 { not is_opening(plan, project, row, half) }
  }
}

spec fn is_opening(plan: Plan, project: Project, row: Int, half: Int) -> Bool {
  job = job_of(plan, project)
  0 <= row < plan.rows.size
    and 0 <= half < plan.weeks * 2
    and plan.rows[row].cells[half].is_free()
    and any skill in plan.rows[row].person.skills {
      is_ready(left_at(job, half), skill) and is_ready(left_at(job, plan.weeks * 2), skill)
    }
}

fn next_opening(plan: Plan, project: Project) -> (Size, Size)? {
  claim match result {
    none => has_no_opening(plan, project)
    some((row, half)) => is_opening(plan, project, row, half)
  }

  burndown = burn_down(project, plan.rows, plan.halves(), plan.assumptions)
  stage = try burndown.shortfall.open_stage()
  span = try burndown.spans().first_where(it => it.stage == stage)
  for half in span.first..span.end {
    invariant every row in 0..plan.rows.size {
      every past in 0..half { not is_opening(plan, project, row, past) }
    }

    proof work_never_grows(job_of(plan, project), span.first, half)
    proof work_never_grows(job_of(plan, project), half, plan.weeks * 2)
    if best_free_row(plan, project.id, stage, half) is some(row) { return (row, half) }
  }

  none
}

fn best_free_row(plan: Plan, project: ProjectId, stage: Skill, half: Size) -> Size? {
  proved require half < plan.weeks * 2
  claim match result {
    none => every row in plan.rows { not is_available(row, stage, half) }
    some(at) => at < plan.rows.size and is_available(plan.rows[at], stage, half)
  }

  var free = List<Size>()
  for at, row in plan.rows {
    if row.cells[half].is_free() and row.person.skills.has(stage) { free.push(at) }
  }

  free.max_by(at => familiarity(plan.rows[at], project))
}

spec fn is_available(row: Row, stage: Skill, half: Int) -> Bool {
  row.person.skills.has(stage) and row.cells.get(half) is some(cell) and cell.is_free()
}

// Someone who knows the project comes first, and then whoever is already painted with it most.
fn familiarity(row: Row, project: ProjectId) -> (Bool, Int) {
  (row.person.knows.has(project), row.cells.count(cell => cell.projects.has(project)))
}

// Erases the cells in which every minute is wasted. One that's partly useful is left whole.
pub fn free_wasted_cells(edit plan: Plan) {
  claim is_freed_up_to(plan.rows.size, 0, old plan, plan, predict(old plan))
  claim every project in plan.projects { goes_as_before(project, old plan, plan) }

  forecast = predict(plan)
  for row, cells in forecast.cells {
    invariant is_freed_up_to(row, 0, old plan, plan, forecast)

    for half, shares in cells {
      invariant is_freed_up_to(row, half, old plan, plan, forecast)

      if is_all_wasted(shares) { plan.dab(row, half, :erase) }
    }
  }

  proof freeing_moves_nothing(old plan, plan, forecast)
}

// The wasted cells that come before this one are now free, and nothing else has changed.
spec fn is_freed_up_to(
  next_row: Int,
  next_half: Int,
  before: Plan,
  after: Plan,
  forecast: Forecast,
) -> Bool {
  is_repainted(before, after) and every row in 0..before.rows.size {
    every half in 0..before.weeks * 2 {
      is_reached = row < next_row or (row == next_row and half < next_half)
      (was, now) = (before.rows[row].cells[half], after.rows[row].cells[half])
      if is_reached and does_no_good(forecast, row, half) { now.is_free() } else { now == was }
    }
  }
}

spec fn does_no_good(forecast: Forecast, row: Int, half: Int) -> Bool {
  shares = forecast.cells.get(row)?.get(half) else return false
  shares.size > 0 and every share in shares {
    share.account.productive == 0 and share.account.learning == 0 and share.account.switching == 0
  }
}

// The project has the same work left in every half week, and the same finish.
spec fn goes_as_before(project: Project, before: Plan, after: Plan) -> Bool {
  (was, now, halves) = (job_of(before, project), job_of(after, project), before.weeks * 2)
  keep_step(was, now, halves) and finish_of(now, halves) == finish_of(was, halves)
}

pub fn count_wasted_cells(forecast: Forecast) -> Int {
  forecast.cells.sum(cells => cells.count(shares => is_all_wasted(shares)))
}

fn is_all_wasted(shares: [Share]) -> Bool {
  not shares.is_empty() and shares.all(it => it.account.wasted() == it.account.total())
}
