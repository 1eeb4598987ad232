// Clearing old launches in a carry. Here `carried` is what `carried_to` made of the plan `before`.
import time { Date }
import ./cell { ProjectId }
import ./plan { Plan, Project }

pub const days_until_old = 14

// The old launches that can be cleared, in the order of their lanes.
pub fn launches_to_clear(before: Plan, carried: Plan) -> List<Project> {
  before.projects.filter(it => is_old(it, carried.start) and not has_paint(carried, it.id))
}

// The other old launches. Clearing one would change cells that stay, and any project that shares a
// cell with it might finish sooner. A carry promises to do neither.
pub fn launches_still_painted(before: Plan, carried: Plan) -> List<Project> {
  before.projects.filter(it => is_old(it, carried.start) and has_paint(carried, it.id))
}

fn is_old(project: Project, monday: Date) -> Bool {
  project.launched is some(date) and time.days_between(date, monday) >= days_until_old
}

fn has_paint(plan: Plan, id: ProjectId) -> Bool {
  plan.rows.any(row => row.cells.any(cell => cell.projects.has(id)))
}

pub fn clear_launches(edit carried: Plan, before: Plan, ticked: [ProjectId]) {
  listed = launches_to_clear(before, carried)
  for project in listed {
    if ticked.has(project.id) { carried.remove_project(project.id) }
  }
}
