// How a project ends. The lanes, the forms, the messages and a carry all take it from here.
import time { Date }
import ./burndown { Burndown, burn_down, follows }
import ./calendar
import ./definition { end_of_half, finish_of, job_of, left_at }
import ./plan { Plan }
import ./project { Project }
import ./work { Work }

pub type Ending =
  | launched(date: Date)              // It had no work left when the plan began.
  | finishes(half: Size, date: Date)  // Its last work is done in this half week, which ends then.
  | falls_short(left: Work)           // This is still to do at the end of the grid.

pub fn ending_of(plan: Plan, project: Project) -> Ending {
  claim is_ending_of(result, plan, project)

  ending_from(plan, project, burn_down(plan, project))
}

// The same, for a caller that has the project's burndown already.
pub fn ending_from(plan: Plan, project: Project, burndown: Burndown) -> Ending {
  proved require follows(burndown, job_of(plan, project)) and burndown.steps.size == plan.weeks * 2
  claim is_ending_of(result, plan, project)

  if project.launched is some(date) { return :launched(date) }
  half = burndown.finish() else return :falls_short(burndown.shortfall)
  :finishes(half, calendar.last_day(plan.start, half))
}

pub spec fn is_ending_of(ending: Ending, plan: Plan, project: Project) -> Bool {
  (job, halves) = (job_of(plan, project), plan.weeks * 2)
  match ending {
    :launched(date) => project.launched == date
    :finishes(half, date) => project.launched is none
      and finish_of(job, halves) == half
      and date.day_number() == end_of_half(plan.start, half)
    :falls_short(left) =>
      project.launched is none and finish_of(job, halves) is none and left == left_at(job, halves)
  }
}

pub fn Ending.date(self) -> Date? {
  match self {
    :launched(date) | :finishes(_, date) => date
    :falls_short(_) => none
  }
}

// Where in the grid it finishes.
pub fn Ending.half(self) -> Size? {
  if self is :finishes(half, _) { half } else { none }
}
