part of forecast

proof fn equal_shares_add_up(shares: [Share], cell: Cell) {
  require shares.size == cell.projects.size
  require every at in 0..shares.size { shares[at].account.total() == cell.share(cell.projects[at]) }
  claim shares.is_empty() or shares.sum(it => it.account.total()) == minutes_a_cell
}

// What a cell shows of each of its projects is what the definition gives.
pub proof fn share_follows(
  forecast: Forecast,
  plan: Plan,
  project: Project,
  row: Int,
  half: Int,
  at: Int,
) {
  require is_forecast_of(forecast, plan) and plan.projects.has(project)
  require 0 <= row < plan.rows.size and 0 <= half < plan.weeks * 2
  require plan.rows[row].cells[half].projects.get(at) == project.id
  claim forecast.cells[row][half].get(at) is some(share)
    and account_follows(share.account, job_of(plan, project), row, half)

  prove explain_row(forecast.cells[row], plan, forecast.outlooks, row)
}

// Any of a share that's wasted is put down to the true cause.
pub proof fn share_is_fair(
  forecast: Forecast,
  plan: Plan,
  project: Project,
  row: Int,
  half: Int,
  at: Int,
) {
  require is_forecast_of(forecast, plan) and plan.projects.has(project)
  require 0 <= row < plan.rows.size and 0 <= half < plan.weeks * 2
  require plan.rows[row].cells[half].projects.get(at) == project.id

  spec minutes = plan.rows[row].cells[half].share(project.id)
  spec skills = plan.rows[row].person.skills
  spec left = left_at(job_of(plan, project), half)
  claim forecast.cells[row][half].get(at) is some(share)
    and is_fair(share.account, minutes, skills, left)

  prove explain_row(forecast.cells[row], plan, forecast.outlooks, row)
  prove every outlook in forecast.outlooks {
    if outlook.project.id == project.id {
      is_fair(outlook.burndown.steps[half].accounts[row], minutes, skills, left)
    }
  } by {
    unfold is_sound(outlook, plan)
  }
}

// Someone who's painted too early has a share that waits, and its project has the defined ending.
pub proof fn early_share_waits(
  forecast: Forecast,
  plan: Plan,
  project: Project,
  row: Int,
  half: Int,
  at: Int,
) {
  spec job = job_of(plan, project)

  require is_forecast_of(forecast, plan) and plan.projects.has(project)
  require 0 <= row < plan.rows.size and 0 <= half < plan.weeks * 2
  require plan.rows[row].cells[half].projects.get(at) == project.id
  require is_too_early(plan.rows[row].person.skills, left_at(job, half))

  claim forecast.cells[row][half].get(at) is some(share)
    and share.project.id == project.id
    and share.account.waiting > 0
  claim any outlook in forecast.outlooks {
    outlook.project.id == project.id and is_ending_of(outlook.ending, plan, project)
  }

  prove every outlook in forecast.outlooks {
    if outlook.project.id == project.id { outlook.burndown.steps[half].accounts[row].waiting > 0 }
  } by {
    unfold is_sound(outlook, plan)
    prove outlook.burndown.steps[half].before == left_at(job, half)
    prove plan.rows[row].cells[half].share(project.id) > 0
  }
}
