// Moving a plan on to a later week, with the work that's left and the practice that's been gained.
import ./burndown { Burndown, burn_down }
import ./calendar
import ./cell { ProjectId }
import ./ending { ending_of }
import ./estimate { Estimate }
import ./plan { Plan, PlanDate, Project, Remembered }

// The plan as the forecast leaves it when this date's week begins.
pub fn carried_to(plan: Plan, date: PlanDate) -> Plan {
  require calendar.week_of(plan.start, date) > 0

  weeks = calendar.week_of(plan.start, date)
  var carried = copy plan
  carried.drop_weeks(weeks, date.monday())
  for project in plan.projects {
    past = burn_down(project, plan.rows, min(weeks * 2, plan.halves()), plan.assumptions)
    carried.put_project(carried_project(plan, project, past))
    carried.set_practice(project.id, past.practice)
  }

  carried
}

// `past` covers the weeks that leave.
fn carried_project(plan: Plan, project: Project, past: Burndown) -> Project {
  whole = burn_down(project, plan.rows, plan.halves(), plan.assumptions)
  remembered = Remembered { finish: ending_of(project, whole, plan.start).date() }
  match past.finish() {
    some(half) =>
      Project { ..project, remembered }.needing(past.shortfall, calendar.last_day(plan.start, half))
    none => Project { ..project, remembered, need: past.shortfall }
  }
}

// Puts the days that are really left in place of the forecast's.
pub fn correct(edit plan: Plan, id: ProjectId, entered: Estimate) {
  project = plan.project(id) else return
  plan.put_project(project.revised(entered, plan.start))
}
