// Changes that the page can make for the product lead.
import ./burndown { burn_down }
import ./cell { ProjectId }
import ./forecast { Forecast, Share, predict }
import ./plan { Plan, Project, Row }
import ./work { Skill }

// Paints the project into the earliest free cells where it would count, until it finishes or there
// are none. It never takes anyone from other work or from time off.
pub fn fill_shortfall(edit plan: Plan, id: ProjectId) {
  claim plan.rows.size == old plan.rows.size and plan.weeks == old plan.weeks
  claim every row in 0..plan.rows.size {
    every half in 0..plan.weeks * 2 {
      was = (old plan).rows[row].cells[half]
      was.is_free() or plan.rows[row].cells[half] == was
    }
  }

  project = plan.project(id) else return
  loop {
    (row, half) = next_opening(plan, project) else return
    plan.dab(row, half, :fill(project.id))
  }
}

fn next_opening(plan: Plan, project: Project) -> (Size, Size)? {
  burndown = burn_down(project, plan.rows, plan.halves(), plan.assumptions)
  stage = try burndown.shortfall.open_stage()
  span = try burndown.spans().first_where(it => it.stage == stage)
  for half in span.first..span.end {
    if best_free_row(plan, project.id, stage, half) is some(row) { return (row, half) }
  }

  none
}

fn best_free_row(plan: Plan, project: ProjectId, stage: Skill, half: Size) -> Size? {
  var free = List<Size>()
  for at, row in plan.rows {
    if row.cells[half].is_free() and row.person.skills.has(stage) { free.push(at) }
  }

  free.max_by(at => familiarity(plan.rows[at], project))
}

// Someone who knows the project comes first, and then whoever is already painted with it most.
fn familiarity(row: Row, project: ProjectId) -> (Bool, Int) {
  (row.person.knows.has(project), row.cells.count(cell => cell.projects.has(project)))
}

// Erases the cells in which every minute is wasted. One that's partly useful is left whole.
pub fn free_wasted_cells(edit plan: Plan) {
  forecast = predict(plan)
  for row, cells in forecast.cells {
    for half, shares in cells {
      if is_all_wasted(shares) { plan.dab(row, half, :erase) }
    }
  }
}

pub fn count_wasted_cells(forecast: Forecast) -> Int {
  forecast.cells.sum(cells => cells.count(shares => is_all_wasted(shares)))
}

fn is_all_wasted(shares: [Share]) -> Bool {
  not shares.is_empty() and shares.all(it => it.account.wasted() == it.account.total())
}
