// Which skill is holding up a launch.
import ./burndown { Burndown, Span, burn_down, burn_down_rows, follows, is_span, opens }
import ./cell { Cell, ProjectId }
import ./definition {
  Job, effort_at, finish_of, help, job_of, keep_step, left_at, practice_at, work_never_grows,
  team_effort,
}
import ./person { Person, Row }
import ./plan { Plan }
import ./project { Project }
import ./step { is_ready }
import ./work { Minutes, Skill, amount, work_before }

part proofs/holdup

pub type Reason =
  | unfinished  // The plan ends with a stage under way.
  | crowds_out(stage: Skill)  // The work before that stage takes up the whole plan.
  | understaffed(halves_saved: Int)  // One more person would save the most time here.
  | longest  // One more person wouldn't help anywhere, and this stage takes the longest.

// How a project would end with one more person.
pub type Prospect = finishes(half: Size) | falls_short(left: Minutes)

// There's a `prospect` only if one more person with this skill would cut a shortfall.
pub data Holdup { skill: Skill, reason: Reason, prospect: Prospect? = none }

pub fn find_holdup(plan: Plan, project: Project, burndown: Burndown) -> Holdup {
  spec job = job_of(plan, project)
  proved require follows(burndown, job) and burndown.steps.size == plan.weeks * 2
  proved require project.launched is none
  claim holds_up(result, job, plan.weeks * 2)

  // A skill is never blamed unless it had at least one half week in which it could work.
  claim opens(result.skill, burndown.steps)
  claim every stage: Skill {
    if is_ready(burndown.shortfall, stage) and opens(stage, burndown.steps) {
      result.reason == :unfinished
    }
  }

  // If someone with another skill would cut the shortfall, one with this skill cuts it as much.
  claim every other: Skill {
    undone = left_with_help(job, other, plan.weeks * 2)
    if undone < amount(burndown.shortfall) {
      left_with_help(job, result.skill, plan.weeks * 2) <= undone
    }
  }

  stop = burndown.shortfall.open_stage() else return find_bottleneck(plan, project, burndown)
  at_stop = find_stoppage(plan, project, burndown, stop)
  (skill, prospect) = find_best_help(plan, project, burndown) else return at_stop
  Holdup { skill, reason: at_stop.reason, prospect }
}

// The skill in which one more person would cut the shortfall most, if any would cut it.
fn find_best_help(plan: Plan, project: Project, burndown: Burndown) -> (Skill, Prospect)? {
  spec job = job_of(plan, project)
  spec halves = plan.weeks * 2
  proved require follows(burndown, job) and burndown.steps.size == halves
  proved require project.launched is none
  claim match result {
    none => is_past_help(job, halves)
    some((skill, prospect)) => helps_most(skill, job, halves)
      and is_prospect(prospect, job, skill, halves)
      and opens(skill, burndown.steps)
  }

  // Only the stages that open are tried, as nobody could help with any other.
  trials = burndown.spans().map(span => try_help(plan, project, span.stage))
  best = trials.min_by(it => (it.left, it.finish else plan.halves(), -Int(it.skill)))
    else panic("every project has a stage")
  proof work_never_grows(job, 0, halves)
  proof best_trial_helps_most(burndown, job, trials, best)
  if best.left >= burndown.shortfall.total() { return none }
  (best.skill, if best.finish is some(half) { :finishes(half) } else { :falls_short(best.left) })
}

// What would be left undone with one more person who has this skill, and any finish.
data Trial { skill: Skill, left: Minutes, finish: Size? }

fn try_help(plan: Plan, project: Project, skill: Skill) -> Trial {
  spec job = job_of(plan, project)
  claim result.skill == skill and is_trial_of(result, job, plan.weeks * 2)

  helped = burn_down_with_help(plan, project, skill)
  proof work_never_grows(Job { ..job, helper: skill }, 0, plan.weeks * 2)
  Trial { skill, left: helped.shortfall.total(), finish: helped.finish() }
}

// The holdup of a project that falls short, going just by the stage where it stops.
fn find_stoppage(plan: Plan, project: Project, burndown: Burndown, stop: Skill) -> Holdup {
  spec job = job_of(plan, project)
  proved require follows(burndown, job) and burndown.steps.size == plan.weeks * 2
  proved require is_ready(burndown.shortfall, stop)
  claim fits_reason(result, job, plan.weeks * 2) and opens(result.skill, burndown.steps)
  claim result.prospect is none and tells_stop(result.reason, job, plan.weeks * 2)

  if burndown.spans().any(span => span.stage == stop) {
    return Holdup { skill: stop, reason: :unfinished }
  }

  // Nobody could help with a stage that never opens, so the blame lies with the work before it.
  proof work_never_grows(job, 0, plan.weeks * 2)
  earlier = project.before(stop) else panic("a project's first stage opens at once")
  proof earlier_work_finishes(job, job_of(plan, earlier), stop, plan.weeks * 2)
  lead_up = burn_down(plan, earlier)
  skill = find_bottleneck(plan, earlier, lead_up).skill
  proof unopened_stage_is_untouched(job, skill, plan.weeks * 2)
  Holdup { skill, reason: :crowds_out(stop) }
}

// The holdup of a project that finishes.
fn find_bottleneck(plan: Plan, project: Project, burndown: Burndown) -> Holdup {
  spec job = job_of(plan, project)
  proved require follows(burndown, job) and burndown.steps.size == plan.weeks * 2
  proved require amount(burndown.shortfall) == 0 and project.launched is none
  claim fits_reason(result, job, plan.weeks * 2) and opens(result.skill, burndown.steps)
  claim result.prospect is none

  // The longest stage isn't always the one to blame. Ending it sooner gains nothing if the next
  // stage's people aren't painted until later, so each stage is tried with more help.
  finish = burndown.finish() else panic("a project with no shortfall has finished")
  trials = burndown.spans().map(span => {
    sooner = burn_down_with_help(plan, project, span.stage).finish() else finish
    (span, max(0, finish - sooner))
  })

  (best, halves_saved) = trials.max_by(
    ((span, saved)) => (saved, span.end - span.first, -span.first)
  ) else panic("every project has a stage")
  proof best_trial_is_bottleneck(burndown, job, trials, best, halves_saved)
  Holdup {
    skill: best.stage,
    reason: if halves_saved > 0 { :understaffed(halves_saved) } else { :longest },
  }
}

pub spec fn holds_up(holdup: Holdup, job: Job, halves: Int) -> Bool {
  prospect =
    holdup.prospect else return is_past_help(job, halves) and fits_reason(holdup, job, halves)
  helps_most(holdup.skill, job, halves)
    and is_prospect(prospect, job, holdup.skill, halves)
    and tells_stop(holdup.reason, job, halves)
}

// The work that would be left at the end, with one more person.
spec fn left_with_help(job: Job, skill: Skill, halves: Int) -> Int {
  amount(left_at(Job { ..job, helper: skill }, halves))
}

// No extra person would leave less undone.
spec fn is_past_help(job: Job, halves: Int) -> Bool {
  every skill: Skill {
    left_with_help(job, skill, halves) >= amount(left_at(job, halves))
  }
}

spec fn helps_most(skill: Skill, job: Job, halves: Int) -> Bool {
  left_with_help(job, skill, halves) < amount(left_at(job, halves))
    and every other: Skill { outdoes(skill, other, job, halves) }
}

// The one that would leave less undone wins, and then the sooner finish, and then the later stage.
spec fn outdoes(skill: Skill, other: Skill, job: Job, halves: Int) -> Bool {
  extra_work = left_with_help(job, skill, halves) - left_with_help(job, other, halves)
  if extra_work != 0 { return extra_work < 0 }
  finish = finish_of(Job { ..job, helper: skill }, halves)
  rival = finish_of(Job { ..job, helper: other }, halves)
  if finish is some(ours) and rival is some(theirs) and ours != theirs { return ours < theirs }
  Int(skill) >= Int(other)
}

spec fn is_prospect(prospect: Prospect, job: Job, skill: Skill, halves: Int) -> Bool {
  match prospect {
    :finishes(half) => finish_of(Job { ..job, helper: skill }, halves) == half
    :falls_short(left) => left > 0 and left == left_with_help(job, skill, halves)
  }
}

// The reason says whether the stage where the work stops ever opened.
spec fn tells_stop(reason: Reason, job: Job, halves: Int) -> Bool {
  any stop: Skill {
    is_ready(left_at(job, halves), stop)
      and if gets_a_turn(job, stop, halves) {
        reason == :unfinished
      } else {
        reason == :crowds_out(stop)
      }
  }
}

// Where there's no shortfall that help would cut, each reason has its own rule for the skill.
spec fn fits_reason(holdup: Holdup, job: Job, halves: Int) -> Bool {
  (skill, left) = (holdup.skill, left_at(job, halves))
  saved = time_saved(job, skill, halves)
  match holdup.reason {
    :unfinished => is_ready(left, skill) and gets_a_turn(job, skill, halves)
    :crowds_out(stage) => {
      earlier = job.project.before(stage) else return false
      is_ready(left, stage)
        and not gets_a_turn(job, stage, halves)
        and is_bottleneck(skill, Job { ..job, project: earlier }, halves)
    }
    :understaffed(halves_saved) => amount(left) == 0
      and is_bottleneck(skill, job, halves)
      and halves_saved == saved
      and saved > 0
    :longest => amount(left) == 0 and is_bottleneck(skill, job, halves) and saved == 0
  }
}

spec fn gets_a_turn(job: Job, stage: Skill, halves: Int) -> Bool {
  any half in 0..halves { is_ready(left_at(job, half), stage) }
}

// The project needs this skill, and it outranks every other that the project needs.
spec fn is_bottleneck(skill: Skill, job: Job, halves: Int) -> Bool {
  need = job.project.need
  need.at(skill) > 0
    and every other: Skill { need.at(other) == 0 or outranks(skill, other, job, halves) }
}

// The one that would save more time wins, and then the longer stage, and then the earlier.
spec fn outranks(skill: Skill, other: Skill, job: Job, halves: Int) -> Bool {
  extra_saving = time_saved(job, skill, halves) - time_saved(job, other, halves)
  extra_length = length_of(job, skill, halves) - length_of(job, other, halves)
  if extra_saving != 0 { return extra_saving > 0 }
  if extra_length != 0 { return extra_length > 0 }
  Int(skill) <= Int(other)
}

// How many half weeks sooner the project would finish with one more person. Help can make it later,
// by cutting short a newcomer's practice, and that counts as saving nothing.
spec fn time_saved(job: Job, skill: Skill, halves: Int) -> Int {
  finish = finish_of(job, halves) else return 0
  helped = finish_of(Job { ..job, helper: skill }, halves) else return 0
  max(0, finish - helped)
}

// How many half weeks the stage is open for.
spec fn length_of(job: Job, stage: Skill, halves: Int) -> Int {
  range_list(0, halves).count(half => is_ready(left_at(job, half), stage))
}

// The burndown if one more person, who has this skill and knows the project, were on it throughout.
fn burn_down_with_help(plan: Plan, project: Project, skill: Skill) -> Burndown {
  spec helped = Job { ..job_of(plan, project), helper: skill }
  claim result.finish() == finish_of(helped, plan.weeks * 2)
  claim result.shortfall == left_at(helped, plan.weeks * 2)

  var rows = plan.rows.filter(row => is_on(project.id, row))
  rows.push(Row {
    person: Person { id: plan.unused_person_id(), name: "", skills: [skill], knows: [project.id] },
    cells: List.filled(plan.halves(), Cell().dabbed(:fill(project.id))),
  })

  spec trial = Job { project, rows, costs: plan.assumptions }
  spec halves = plan.weeks * 2
  proof trial_keeps_step(trial, helped, rows[rows.size - 1], halves, halves)
  burn_down_rows(project, rows, plan.halves(), plan.assumptions)
}

fn is_on(project: ProjectId, row: Row) -> Bool { row.cells.any(cell => cell.projects.has(project)) }
