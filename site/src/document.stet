// The plan that's open, which is kept in the browser.
import locale
import storage
import ./rules/plan { Plan, PlanDate }
import ./rules/sample { sample_plan }

var first_plan = sample_plan(coming_monday())
live saved = storage.slot("plan", @first_plan)

pub live plan: Plan = @saved.value

// Today, if it's a Monday.
pub fn coming_monday() -> PlanDate {
  in_six_days = locale.local_date(Clock.now())?.plus_days(6) else panic("today has a date")
  in_six_days.monday()
}
