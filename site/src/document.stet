// The plan that's open, which is kept in the browser.
import locale
import storage
import extra/undo
import ./rules/plan { Plan, PlanDate }
import ./rules/sample { sample_plan }

var first_plan = sample_plan(coming_monday())
var history = undo.History<Plan>.new(max_steps: 200)

// After another tab has changed the plan, Undo here would erase that tab's work.
live saved = storage.slot("plan", @first_plan, on.outside_change: @history.clear())

pub live plan: Plan = @saved.value
pub live can_undo = @history.can_undo()
pub live can_redo = @history.can_redo()

// Saves a new version of the plan, as one step to undo.
pub fn commit(next: Plan) {
  if next == @plan { return }
  @history.record(@plan)
  @saved.set(next)
}

pub fn change(make_change: fn(edit Plan)) {
  var next = copy @plan
  make_change(edit next)
  commit(next)
}

pub fn undo_change() {
  var current = copy @plan
  if @history.undo(edit current) { @saved.set(current) }
}

pub fn redo_change() {
  var current = copy @plan
  if @history.redo(edit current) { @saved.set(current) }
}

// Today, if it's a Monday.
pub fn coming_monday() -> PlanDate {
  in_six_days = locale.local_date(Clock.now())?.plus_days(6) else panic("today has a date")
  in_six_days.monday()
}
