// Moving a plan on to a later week, with the work that's left and the practice that's been gained.
import time
import ./burndown { Burndown, burn_down_rows, follows }
import ./calendar { PlanDate }
import ./cell { ProjectId }
import ./definition {
  Job, effort_at, finish_day, finish_of, job_of, left_at, painted, practice_at, team_effort,
  undivided, work_never_grows,
}
import ./ending { ending_of }
import ./estimate { Estimate, estimate_of }
import ./forecast { Forecast, is_forecast_of, predict, share_follows, share_is_fair }
import ./plan { Plan, is_shifted }
import ./project { Project, Remembered }
import ./work { amount }

part proofs/carry

// The plan as the forecast leaves it when this date's week begins.
pub fn carried_to(plan: Plan, date: PlanDate) -> Plan {
  require calendar.week_of(plan.start, date) > 0
  spec gone = calendar.week_of(plan.start, date) * 2
  claim result.start == date.monday() and is_carried(plan, result, gone)
  claim every at, was in plan.projects { ends_as_before(plan, was, result, result.projects[at]) }
  claim keeps_minutes(predict(plan), predict(result), gone)

  weeks = calendar.week_of(plan.start, date)
  var carried = copy plan
  carried.drop_weeks(weeks, date.monday())
  for at, project in plan.projects {
    invariant carried.start == date.monday() and is_carried_up_to(at, plan, carried, gone)

    past = burn_down_rows(project, plan.rows, min(weeks * 2, plan.halves()), plan.assumptions)
    carried.put_project(carried_project(plan, project, past))
    carried.set_practice(project.id, past.practice)
  }

  proof carrying_moves_no_ending(plan, carried, weeks)
  proof continuing_keeps_minutes(plan, carried, gone, predict(plan), predict(carried))
  carried
}

spec fn is_carried(before: Plan, after: Plan, gone: Int) -> Bool {
  is_carried_up_to(before.projects.size, before, after, gone)
}

// The grid has moved on by `gone` half weeks, and so have the first `count` projects.
spec fn is_carried_up_to(count: Int, before: Plan, after: Plan, gone: Int) -> Bool {
  past = min(gone, before.weeks * 2)
  (after.weeks, after.assumptions) == (before.weeks, before.assumptions)
    and after.rows.size == before.rows.size
    and after.projects.size == before.projects.size
    and (every at, was in before.rows {
      after.rows[at].person == was.person and is_shifted(was.cells, after.rows[at].cells, gone)
    })
    and every at, was in before.projects {
      if at < count {
        is_brought_forward(before, was, after.projects[at], past)
          and keeps_practice(before, after, was, past)
      } else {
        after.projects[at] == was
      }
    }
}

// It needs what's left after the `past` half weeks, and remembers its finish. If nothing is left,
// that's when it launched.
spec fn is_brought_forward(plan: Plan, was: Project, now: Project, past: Int) -> Bool {
  finish = finish_day(plan, was)
  (now.id, now.name, now.color, now.target) == (was.id, was.name, was.color, was.target)
    and now.need == left_at(job_of(plan, was), past)
    and (now.remembered is some(remembered) and is_day(remembered.finish, finish))
    and (now.launched is none or is_day(now.launched, finish))
}

spec fn is_day(date: time.Date?, number: Int?) -> Bool {
  if date is some(day) { number == day.day_number() } else { number is none }
}

spec fn keeps_practice(before: Plan, after: Plan, project: Project, past: Int) -> Bool {
  every at, was in before.rows {
    after.rows.get(at) is some(now)
      and now.practice_on(project.id) == practice_at(job_of(before, project), was, past)
  }
}

// The project has the same finish date, or none, and the same shortfall in each stage.
pub spec fn ends_as_before(before: Plan, was: Project, after: Plan, now: Project) -> Bool {
  finish_day(after, now) == finish_day(before, was)
    and left_at(job_of(after, now), after.weeks * 2)
      == left_at(job_of(before, was), before.weeks * 2)
}

// In each cell that stays, every share's minutes go where they went before.
pub spec fn keeps_minutes(was: Forecast, now: Forecast, gone: Int) -> Bool {
  every row, cells in was.cells {
    every half in 0..cells.size - gone { has_same_minutes(was, now, gone, row, half) }
  }
}

pub spec fn has_same_minutes(was: Forecast, now: Forecast, gone: Int, row: Int, half: Int) -> Bool {
  before = was.cells.get(row)?.get(gone + half) else return false
  after = now.cells.get(row)?.get(half) else return false
  after.size == before.size
    and every at in 0..before.size { after[at].account == before[at].account }
}

// `past` covers the weeks that leave. If they leave nothing undone, its finish becomes its launch.
fn carried_project(plan: Plan, project: Project, past: Burndown) -> Project {
  spec job = job_of(plan, project)
  proved require follows(past, job) and 0 < past.steps.size <= plan.weeks * 2
  claim is_brought_forward(plan, project, result, past.steps.size)

  finish = ending_of(plan, project).date()
  remembering = Project { ..project, remembered: Remembered { finish } }
  match finish {
    some(date) => remembering.needing(past.shortfall, date)
    none => Project { ..remembering, need: past.shortfall }
  }
}

// Puts the days that are really left in place of the forecast's.
pub fn correct(edit plan: Plan, id: ProjectId, entered: Estimate) {
  spec before = old plan
  claim (plan.start, plan.weeks, plan.assumptions)
    == (before.start, before.weeks, before.assumptions)
  claim identical(plan.rows, before.rows)
  claim plan.projects.size == before.projects.size and every at, was in before.projects {
    now = plan.projects[at]
    if was.id == id { now == was.revised(entered, before.start) } else { now == was }
  }

  // No other project is touched, and nor is one whose figures are saved as they were shown.
  claim every at, was in before.projects {
    if was.id != id or entered == estimate_of(was.need) {
      plan.projects[at] == was and ends_as_before(before, was, plan, plan.projects[at])
    }
  }

  project = plan.project(id) else return
  plan.put_project(project.revised(entered, plan.start))
}
