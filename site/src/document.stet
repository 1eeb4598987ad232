// The plan that's open, which is kept in the browser.
import storage
import extra/undo
import ./rules/assumptions { Assumptions }
import ./rules/calendar { PlanDate }
import ./rules/plan { Plan }
import ./rules/sample { sample_plan }
import ./today

pub const max_undo_steps = 200

var first_plan = sample_plan(coming_monday())
var history = undo.History<Plan>.new(max_steps: max_undo_steps)
pub var previous: Plan? = none  // The plan before the latest change, undo or redo.
var is_adjusting = false        // Whether the latest change began or continued a run of slides.

// After another tab has changed the plan, Undo here would erase that tab's work.
live saved = storage.slot("plan", @first_plan, on.outside_change: forget_history())

pub live plan: Plan = @saved.value
pub live is_unreadable = @saved.is_unreadable
pub live can_undo = @history.can_undo()
pub live can_redo = @history.can_redo()

// Saves a new version of the plan, as one step to undo.
pub fn commit(next: Plan) {
  if next == @plan { return }
  @history.record(@plan)
  save(next)
}

pub fn change(make_change: fn(edit Plan)) {
  var next = copy @plan
  make_change(edit next)
  commit(next)
}

// A slider sends every value that it passes, so a run of these is one step to undo.
pub fn assume(assumptions: Assumptions) {
  if assumptions == @plan.assumptions { return }
  var next = copy @plan
  next.set_assumptions(assumptions)
  if @is_adjusting { @saved.set(next) } else { commit(next) }
  @is_adjusting = true
}

// The next slide will be a step of its own.
pub fn end_adjusting() { @is_adjusting = false }

pub fn undo_change() {
  var current = copy @plan
  if @history.undo(edit current) { save(current) }
}

pub fn redo_change() {
  var current = copy @plan
  if @history.redo(edit current) { save(current) }
}

fn save(next: Plan) {
  @is_adjusting = false
  @previous = @plan
  @saved.set(next)
}

fn forget_history() {
  @is_adjusting = false
  @previous = none
  @history.clear()
}

// Today, if it's a Monday.
pub fn coming_monday() -> PlanDate {
  in_six_days = today.read_clock().plus_days(6) else panic("today has a date")
  in_six_days.monday()
}
