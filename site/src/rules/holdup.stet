// Which skill is holding up a launch.
import ./burndown { Burndown, burn_down }
import ./cell { Cell }
import ./plan { Person, Plan, Project, Row }
import ./step { is_ready }
import ./work { Skill }

pub type Reason =
  | unfinished  // The work gets no further than this stage.
  | understaffed(halves_saved: Int)  // One more person would save the most time here.
  | longest  // One more person wouldn't help anywhere, and this stage takes the longest.

pub data Holdup { skill: Skill, reason: Reason }

pub fn find_holdup(plan: Plan, project: Project, burndown: Burndown) -> Holdup {
  claim every stage: Skill {
    if is_ready(burndown.shortfall, stage) {
      result == Holdup { skill: stage, reason: :unfinished }
    }
  }

  if burndown.shortfall.open_stage() is some(skill) { return Holdup { skill, reason: :unfinished } }

  // The longest stage isn't always the one to blame. Ending it sooner gains nothing if the next
  // stage's people aren't painted until later, so each stage is tried with more help.
  finish = burndown.finish() else panic("a project with no shortfall has finished")
  trials = burndown.spans().map(span => {
    sooner = finish_with_help(plan, project, span.stage) else finish
    (span, max(0, finish - sooner))
  })

  (best, halves_saved) = trials.max_by(
    ((span, saved)) => (saved, span.end - span.first, -span.first)
  ) else panic("every project has a stage")
  Holdup {
    skill: best.stage,
    reason: if halves_saved > 0 { :understaffed(halves_saved) } else { :longest },
  }
}

// The finish if one more person, who has this skill and knows the project, were on it throughout.
fn finish_with_help(plan: Plan, project: Project, skill: Skill) -> Size? {
  var rows = plan.rows.filter(row => row.cells.any(cell => cell.projects.has(project.id)))
  rows.push(Row {
    person: Person { id: plan.unused_person_id(), name: "", skills: [skill], knows: [project.id] },
    cells: List.filled(plan.halves(), Cell().dabbed(:fill(project.id))),
  })

  burn_down(project, rows, plan.halves(), plan.assumptions).finish()
}
