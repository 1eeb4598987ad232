// Which dialog is open.
import ./document
import ./rules/person { Person }
import ./rules/plan { Plan }
import ./rules/project { Project }

// A plan to put in place of the present one, and anything to say once that's done.
pub data Replacement { plan: Plan, notice: Text? = none }

// A form that's given none adds a new person or project.
pub type Dialog =
  | person(Person?)
  | project(Project?)
  | calendar
  | carry
  | file
  | replace(Replacement)
  | help

pub var current: Dialog? = none
var plan_at_opening: Plan? = none

pub fn open(dialog: Dialog) {
  @current = dialog
  @plan_at_opening = document.plan
}

pub fn close() { @current = none }

// A form is filled in from the plan as it stood. If another tab changes what it shows, saving it
// would quietly reverse that change. This also closes the form of something that's removed, and a
// question about replacing a plan that's no longer the present one.
task close_stale_form {
  restart on document.plan

  (some(dialog), some(was)) = (@current, @plan_at_opening) else return
  if is_stale(dialog, was, document.plan) { close() }
}

fn is_stale(dialog: Dialog, was: Plan, now: Plan) -> Bool {
  match dialog {
    :person(some(person)) => not now.rows.any(row => row.person == person)
    :project(some(project)) =>
      not now.projects.has(project) or now.veterans_of(project.id) != was.veterans_of(project.id)
    :calendar => (now.start, now.weeks) != (was.start, was.weeks)
    :carry | :replace(_) => now != was
    :person(none) | :project(none) | :file | :help => false
  }
}
