// Which dialog is open.
import ./document
import ./rules/plan { Person, Project }

// A form that's given none adds a new person or project.
pub type Dialog = person(Person?) | project(Project?) | calendar | file | help

pub var current: Dialog? = none

pub fn open(dialog: Dialog) { @current = dialog }

pub fn close() { @current = none }

// A form is filled in from the plan as it stood. Saving it after another tab's change would
// quietly reverse that change.
task close_stale_form {
  restart on document.plan

  close()
}
