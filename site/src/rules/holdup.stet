// Which skill is holding up a launch.
import ./burndown { Burndown, Span, burn_down, follows, is_span, opens }
import ./cell { Cell, ProjectId }
import ./definition {
  Job, effort_at, finish_of, help, job_of, keep_step, left_at, need_of, practice_at,
  work_never_grows, team_effort,
}
import ./plan { Person, Plan, Project, Row }
import ./step { is_ready }
import ./work { Skill, amount, work_before }

part proofs/holdup

pub type Reason =
  | unfinished  // The work gets no further than this stage.
  | crowds_out(stage: Skill)  // The work before that stage takes up the whole plan.
  | understaffed(halves_saved: Int)  // One more person would save the most time here.
  | longest  // One more person wouldn't help anywhere, and this stage takes the longest.

pub data Holdup { skill: Skill, reason: Reason }

pub fn find_holdup(plan: Plan, project: Project, burndown: Burndown) -> Holdup {
  spec job = job_of(plan, project)
  proved require follows(burndown, job) and burndown.steps.size == plan.weeks * 2
  claim holds_up(result, job, plan.weeks * 2)

  // A skill is never blamed unless it had at least one half week in which it could work.
  claim opens(result.skill, burndown.steps)
  claim every stage: Skill {
    if is_ready(burndown.shortfall, stage) and opens(stage, burndown.steps) {
      result == Holdup { skill: stage, reason: :unfinished }
    }
  }

  stop = burndown.shortfall.open_stage() else return find_bottleneck(plan, project, burndown)
  if burndown.spans().any(span => span.stage == stop) {
    return Holdup { skill: stop, reason: :unfinished }
  }

  // Nobody could help with a stage that never opens, so the blame lies with the work before it.
  proof work_never_grows(job, 0, plan.weeks * 2)
  prove not is_ready(burndown.steps[0].before, stop)
  earlier = project.before(stop) else panic("a project's first stage opens at once")
  proof earlier_work_finishes(job, job_of(plan, earlier), stop, plan.weeks * 2)
  lead_up = burn_down(earlier, plan.rows, plan.halves(), plan.assumptions)
  skill = find_bottleneck(plan, earlier, lead_up).skill
  proof unopened_stage_is_untouched(job, skill, plan.weeks * 2)
  Holdup { skill, reason: :crowds_out(stop) }
}

// The holdup of a project that finishes.
fn find_bottleneck(plan: Plan, project: Project, burndown: Burndown) -> Holdup {
  spec job = job_of(plan, project)
  proved require follows(burndown, job) and burndown.steps.size == plan.weeks * 2
  proved require amount(burndown.shortfall) == 0
  claim holds_up(result, job, plan.weeks * 2) and opens(result.skill, burndown.steps)

  // The longest stage isn't always the one to blame. Ending it sooner gains nothing if the next
  // stage's people aren't painted until later, so each stage is tried with more help.
  finish = burndown.finish() else panic("a project with no shortfall has finished")
  trials = burndown.spans().map(span => {
    sooner = finish_with_help(plan, project, span.stage) else finish
    (span, max(0, finish - sooner))
  })

  (best, halves_saved) = trials.max_by(
    ((span, saved)) => (saved, span.end - span.first, -span.first)
  ) else panic("every project has a stage")
  proof best_trial_is_bottleneck(burndown, job, trials, best, halves_saved)
  Holdup {
    skill: best.stage,
    reason: if halves_saved > 0 { :understaffed(halves_saved) } else { :longest },
  }
}

pub spec fn holds_up(holdup: Holdup, job: Job, halves: Int) -> Bool {
  (skill, left) = (holdup.skill, left_at(job, halves))
  saved = time_saved(job, skill, halves)
  match holdup.reason {
    :unfinished => is_ready(left, skill) and gets_a_turn(job, skill, halves)
    :crowds_out(stage) => {
      earlier = job.project.before(stage) else return false
      is_ready(left, stage)
        and not gets_a_turn(job, stage, halves)
        and is_bottleneck(skill, Job { ..job, project: earlier }, halves)
    }
    :understaffed(halves_saved) => amount(left) == 0
      and is_bottleneck(skill, job, halves)
      and halves_saved == saved
      and saved > 0
    :longest => amount(left) == 0 and is_bottleneck(skill, job, halves) and saved == 0
  }
}

spec fn gets_a_turn(job: Job, stage: Skill, halves: Int) -> Bool {
  any half in 0..halves { is_ready(left_at(job, half), stage) }
}

// The project needs this skill, and it outranks every other that the project needs.
spec fn is_bottleneck(skill: Skill, job: Job, halves: Int) -> Bool {
  need = need_of(job.project)
  need.at(skill) > 0
    and every other: Skill { need.at(other) == 0 or outranks(skill, other, job, halves) }
}

// The one that would save more time wins, and then the longer stage, and then the earlier.
spec fn outranks(skill: Skill, other: Skill, job: Job, halves: Int) -> Bool {
  extra_saving = time_saved(job, skill, halves) - time_saved(job, other, halves)
  extra_length = length_of(job, skill, halves) - length_of(job, other, halves)
  if extra_saving != 0 { return extra_saving > 0 }
  if extra_length != 0 { return extra_length > 0 }
  Int(skill) <= Int(other)
}

// How many half weeks sooner the project would finish with one more person. Help can make it later,
// by cutting short a newcomer's practice, and that counts as saving nothing.
spec fn time_saved(job: Job, skill: Skill, halves: Int) -> Int {
  finish = finish_of(job, halves) else return 0
  helped = finish_of(Job { ..job, helper: skill }, halves) else return 0
  max(0, finish - helped)
}

// How many half weeks the stage is open for.
spec fn length_of(job: Job, stage: Skill, halves: Int) -> Int {
  range_list(0, halves).count(half => is_ready(left_at(job, half), stage))
}

// The finish if one more person, who has this skill and knows the project, were on it throughout.
fn finish_with_help(plan: Plan, project: Project, skill: Skill) -> Size? {
  spec helped = Job { ..job_of(plan, project), helper: skill }
  claim result == finish_of(helped, plan.weeks * 2)

  var rows = plan.rows.filter(row => is_on(project.id, row))
  rows.push(Row {
    person: Person { id: plan.unused_person_id(), name: "", skills: [skill], knows: [project.id] },
    cells: List.filled(plan.halves(), Cell().dabbed(:fill(project.id))),
  })

  spec trial = Job { project, rows, costs: plan.assumptions }
  spec halves = plan.weeks * 2
  proof trial_keeps_step(trial, helped, rows[rows.size - 1], halves, halves)
  burn_down(project, rows, plan.halves(), plan.assumptions).finish()
}

fn is_on(project: ProjectId, row: Row) -> Bool { row.cells.any(cell => cell.projects.has(project)) }
