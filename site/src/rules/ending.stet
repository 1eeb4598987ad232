// How a project ends, in dates. Unlike half weeks, these don't depend on when the plan starts.
import time { Date }
import ./burndown { Burndown }
import ./calendar
import ./plan { PlanDate, Project }
import ./work { Work }

pub type Ending = launched(Date) | finishes(Date) | falls_short(Work)

pub fn ending_of(project: Project, burndown: Burndown, start: PlanDate) -> Ending {
  if project.launched is some(date) { return :launched(date) }
  half = burndown.finish() else return :falls_short(burndown.shortfall)
  :finishes(calendar.last_day(start, half))
}

pub fn Ending.date(self) -> Date? {
  match self {
    :launched(date) | :finishes(date) => date
    :falls_short(_) => none
  }
}
