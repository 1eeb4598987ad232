// Changes that the page can make for the product lead.
import ./burndown { burn_down }
import ./cell { ProjectId }
import ./definition {
  Job, discounted, effort_at, finish_of, job_of, keep_step, left_at, painted, practice_at,
  team_effort, undivided, work_never_grows,
}
import ./forecast { Forecast, Share, early_share_waits, is_forecast_of, predict, share_follows }
import ./person { Row }
import ./plan { Plan, differ_only_in_cells, is_repainted }
import ./project { Project }
import ./step { has_ready_skill, is_ready, is_too_early, ready_work }
import ./work { Skill, Work, minutes_a_cell }

part proofs/remedies

// Paints the project into the earliest free cells where it would count, until it finishes or there
// are none. It never takes anyone from other work or from time off.
pub fn fill_shortfall(edit plan: Plan, id: ProjectId) {
  claim terminates
  claim only_fills(old plan, plan, id)
  claim every other in plan.projects { other.id == id or goes_as_before(other, old plan, plan) }
  claim every chosen in plan.projects {
    if chosen.id == id {
      adds_only_work(old plan, plan, chosen) and has_no_opening(plan, chosen, plan.weeks * 2)
    }
  }

  project = plan.project(id) else return
  spec var reached = 0
  loop {
    invariant is_filled_up_to(reached, old plan, plan, project)
    decreases plan.rows.sum(line => line.cells.count(cell => cell.projects.is_empty()))

    proof filling_spares_other_projects(old plan, plan, id)
    (row, half) = next_opening(plan, project) else return
    spec before = plan
    plan.dab(row, half, :fill(project.id))
    proof filling_goes_forward(old plan, before, plan, project, reached, row, half)
    spec reached = half
  }
}

// Each cell is as it was, or else it was free and now has just this project.
spec fn only_fills(before: Plan, after: Plan, id: ProjectId) -> Bool {
  is_repainted(before, after) and every row in 0..before.rows.size {
    every half in 0..before.weeks * 2 {
      (was, now) = (before.rows[row].cells[half], after.rows[row].cells[half])
      now == was or (was.is_free() and now.projects == [id])
    }
  }
}

// Nobody is painted in a half week when they'd have to wait, or for a stage that they can't do.
spec fn adds_only_work(before: Plan, after: Plan, project: Project) -> Bool {
  every row in 0..after.rows.size {
    every half in 0..after.weeks * 2 {
      is_unchanged(before, after, row, half) or can_work(after, project, row, half)
    }
  }
}

spec fn is_unchanged(before: Plan, after: Plan, row: Int, half: Int) -> Bool {
  (some(was), some(now)) = (before.rows.get(row), after.rows.get(row)) else return false
  now.cells.get(half) == was.cells.get(half)
}

spec fn can_work(plan: Plan, project: Project, row: Int, half: Int) -> Bool {
  plan.rows.get(row) is some(line)
    and has_ready_skill(line.person.skills, left_at(job_of(plan, project), half))
}

// If the project falls short, then in the first `halves` half weeks, nobody who could do the stage
// where it stops is free while that stage is open.
spec fn has_no_opening(plan: Plan, project: Project, halves: Int) -> Bool {
  every row in 0..plan.rows.size {
    every half in 0..halves { not is_opening(plan, project, row, half) }
  }
}

spec fn is_opening(plan: Plan, project: Project, row: Int, half: Int) -> Bool {
  is_free_for(left_at(job_of(plan, project), plan.weeks * 2), plan, project, row, half)
}

// The cell is free, its person could do the next stage of `work`, and that stage is open then.
spec fn is_free_for(work: Work, plan: Plan, project: Project, row: Int, half: Int) -> Bool {
  line = plan.rows.get(row) else return false
  cell = line.cells.get(half) else return false
  cell.is_free() and any skill in line.person.skills {
    is_ready(work, skill) and is_ready(left_at(job_of(plan, project), half), skill)
  }
}

spec fn is_first_opening(plan: Plan, project: Project, row: Int, half: Int) -> Bool {
  is_opening(plan, project, row, half) and has_no_opening(plan, project, half)
}

fn next_opening(plan: Plan, project: Project) -> (Size, Size)? {
  claim match result {
    none => has_no_opening(plan, project, plan.weeks * 2)
    some((row, half)) => is_first_opening(plan, project, row, half)
  }

  burndown = burn_down(plan, project)
  stage = try burndown.shortfall.open_stage()
  span = try burndown.spans().first_where(it => it.stage == stage)
  for half in span.first..span.end {
    invariant has_no_opening(plan, project, half)

    proof work_never_grows(job_of(plan, project), span.first, half)
    proof work_never_grows(job_of(plan, project), half, plan.weeks * 2)
    if best_free_row(plan, project.id, stage, half) is some(row) { return (row, half) }
  }

  none
}

fn best_free_row(plan: Plan, project: ProjectId, stage: Skill, half: Size) -> Size? {
  proved require half < plan.weeks * 2
  claim match result {
    none => every row in plan.rows { not is_available(row, stage, half) }
    some(at) => at < plan.rows.size and is_available(plan.rows[at], stage, half)
  }

  claim if result is some(at) {
    every other, row in plan.rows {
      if is_available(row, stage, half) {
        rank(plan.rows[at], at, project) >= rank(row, other, project)
      }
    }
  }

  var free = List<Size>()
  for at, row in plan.rows {
    invariant every earlier in 0..at {
      free.has(earlier) == is_available(plan.rows[earlier], stage, half)
    }

    invariant every earlier in free { earlier < at }
    invariant every b in 0..free.size {
      every a in 0..b { free[a] < free[b] }
    }

    if row.cells[half].is_free() and row.person.skills.has(stage) { free.push(at) }
  }

  free.max_by(at => familiarity(plan.rows[at], project))
}

spec fn is_available(row: Row, stage: Skill, half: Int) -> Bool {
  row.person.skills.has(stage) and row.cells.get(half) is some(cell) and cell.is_free()
}

// Knowing the project decides, then time on it, and then the upper row.
spec fn rank(row: Row, at: Int, id: ProjectId) -> (Bool, Int, Int) {
  minutes = (row.practice.get(id) else 0) + 1200 * row.cells.count(cell => cell.projects.has(id))
  (row.person.knows.has(id), minutes, -at)
}

// Someone who knows the project comes first, and then whoever has the most time on it. A split cell
// counts as a whole one.
fn familiarity(row: Row, project: ProjectId) -> (Bool, Int) {
  cells = row.cells.count(cell => cell.projects.has(project))
  (row.person.knows.has(project), row.practice_on(project) + cells * minutes_a_cell)
}

// Erases the cells in which every minute is wasted. One that's partly useful is left whole, and so
// is one that waits on a project with no finish date, since filling the gap may put it to work.
pub fn free_wasted_cells(edit plan: Plan) {
  claim is_freed_up_to(plan.rows.size, 0, old plan, plan, predict(old plan))
  claim every project in plan.projects { goes_as_before(project, old plan, plan) }
  claim every project in plan.projects { keeps_waiting_paint(project, old plan, plan) }

  forecast = predict(plan)
  for row, cells in forecast.cells {
    invariant is_freed_up_to(row, 0, old plan, plan, forecast)

    for half, shares in cells {
      invariant is_freed_up_to(row, half, old plan, plan, forecast)

      if should_free(shares, forecast) { plan.dab(row, half, :erase) }
    }
  }

  proof freeing_moves_nothing(old plan, plan, forecast)
  proof freeing_keeps_waiting_paint(old plan, plan, forecast)
}

// The freeable cells that come before this one are now free, and nothing else has changed.
spec fn is_freed_up_to(
  next_row: Int,
  next_half: Int,
  before: Plan,
  after: Plan,
  forecast: Forecast,
) -> Bool {
  is_repainted(before, after) and every row in 0..before.rows.size {
    every half in 0..before.weeks * 2 {
      is_reached = row < next_row or (row == next_row and half < next_half)
      (was, now) = (before.rows[row].cells[half], after.rows[row].cells[half])
      if is_reached and is_freeable(forecast, row, half) { now.is_free() } else { now == was }
    }
  }
}

spec fn is_freeable(forecast: Forecast, row: Int, half: Int) -> Bool {
  shares = forecast.cells.get(row)?.get(half) else return false
  does_no_good(forecast, row, half) and every share in shares {
    share.account.waiting == 0 or every outlook in forecast.outlooks {
      outlook.project.id != share.project.id or outlook.ending is not :falls_short(_)
    }
  }
}

spec fn does_no_good(forecast: Forecast, row: Int, half: Int) -> Bool {
  shares = forecast.cells.get(row)?.get(half) else return false
  shares.size > 0 and every share in shares {
    share.account.productive == 0 and share.account.learning == 0 and share.account.switching == 0
  }
}

// The project has the same work left in every half week, and the same finish.
spec fn goes_as_before(project: Project, before: Plan, after: Plan) -> Bool {
  (was, now, halves) = (job_of(before, project), job_of(after, project), before.weeks * 2)
  keep_step(was, now, halves) and finish_of(now, halves) == finish_of(was, halves)
}

// If the project has no finish, each cell that waits on it is unchanged.
spec fn keeps_waiting_paint(project: Project, before: Plan, after: Plan) -> Bool {
  (job, halves) = (job_of(before, project), before.weeks * 2)
  finish_of(job, halves) is not none or every row in 0..before.rows.size {
    every half in 0..halves {
      if waits_on(job, before.rows[row], half) { is_unchanged(before, after, row, half) }
    }
  }
}

// The person is painted with the project, and their stage is still to come.
spec fn waits_on(job: Job, row: Row, half: Int) -> Bool {
  row.cells.get(half) is some(cell)
    and cell.projects.has(job.project.id)
    and is_too_early(row.person.skills, left_at(job, half))
}

pub fn count_cells_to_free(forecast: Forecast) -> Int {
  forecast.cells.sum(cells => cells.count(shares => should_free(shares, forecast)))
}

// How many cells are wholly wasted, but won't be freed.
pub fn count_cells_to_keep(forecast: Forecast) -> Int {
  forecast.cells.sum(
    cells => cells.count(shares => is_all_wasted(shares) and waits_on_gap(shares, forecast))
  )
}

fn should_free(shares: [Share], forecast: Forecast) -> Bool {
  is_all_wasted(shares) and not waits_on_gap(shares, forecast)
}

fn waits_on_gap(shares: [Share], forecast: Forecast) -> Bool {
  shares.any(share => {
    share.account.waiting > 0
      and forecast.outlooks.any(
        it => it.project.id == share.project.id and it.ending is :falls_short(_)
      )
  })
}

fn is_all_wasted(shares: [Share]) -> Bool {
  not shares.is_empty() and shares.all(it => it.account.wasted() == it.account.total())
}
