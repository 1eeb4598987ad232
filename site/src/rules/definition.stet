// What the forecast has to be, defined from the plan alone. None of this runs, and it calls none of
// the code that does. The claims in the other files say that the code gives just these answers.
import ./assumptions { Assumptions }
import ./calendar { PlanDate }
import ./cell { ProjectId }
import ./person { Row }
import ./plan { Plan }
import ./project { Project }
import ./step { has_ready_skill, is_ready }
import ./work { Skill, Work, amount }

// All that decides one project's progress. `helper` is the skill of an imagined extra person, who
// knows the project and gives it every half week.
pub spec data Job { project: Project, rows: List<Row>, costs: Assumptions, helper: Skill? = none }

pub spec fn job_of(plan: Plan, project: Project) -> Job {
  Job { project, rows: plan.rows, costs: plan.assumptions }
}

// The number of the day on which the project launched or will finish, if it has one.
pub spec fn finish_day(plan: Plan, project: Project) -> Int? {
  if project.launched is some(date) { return date.day_number() }
  half = try finish_of(job_of(plan, project), plan.weeks * 2)
  end_of_half(plan.start, half)
}

// Half weeks end on Wednesdays and Fridays, counting from the Monday of the start's week.
pub spec fn end_of_half(start: PlanDate, half: Int) -> Int {
  start.monday().day_number() + half / 2 * 7 + if half % 2 == 0 { 2 } else { 4 }
}

// The first of the grid's half weeks that leaves nothing undone.
pub spec fn finish_of(job: Job, halves: Int) -> Int? {
  decreases max(halves, 0)
  claim if result is some(last) { 0 <= last < halves and amount(left_at(job, last + 1)) == 0 }
  claim every half in 0..(result else halves) { amount(left_at(job, half + 1)) > 0 }

  if halves <= 0 { return none }
  if finish_of(job, halves - 1) is some(earlier) { return earlier }
  if amount(left_at(job, halves)) == 0 { halves - 1 } else { none }
}

// The work that's left as a half week begins.
pub spec fn left_at(job: Job, half: Int) -> Work {
  decreases (max(half, 0), 0)

  if half <= 0 { return job.project.need }
  left = left_at(job, half - 1)
  burned(left, team_effort(job, job.rows, half - 1) + help(job, left))
}

pub spec fn help(job: Job, left: Work) -> Int {
  if job.helper is some(skill) and is_ready(left, skill) { 1200 } else { 0 }
}

// The first stage that has work left takes as much of the effort as it needs.
pub spec fn burned(left: Work, effort: Int) -> Work {
  if effort <= 0 { return left }
  if left.design > 0 { return Work { ..left, design: max(0, left.design - effort) } }
  if left.build > 0 { return Work { ..left, build: max(0, left.build - effort) } }
  Work { ..left, test: max(0, left.test - effort) }
}

pub spec fn team_effort(job: Job, team: [Row], half: Int) -> Int {
  decreases (max(half, 0), 2)

  team.sum(row => effort_at(job, row, half))
}

// What someone offers the stage that's ready.
pub spec fn effort_at(job: Job, row: Row, half: Int) -> Int {
  decreases (max(half, 0), 1)

  if not has_ready_skill(row.person.skills, left_at(job, half)) { return 0 }
  discounted(job.project.id, job.costs, row, half, practice_at(job, row, half))
}

// How long someone has worked on the project as a half week begins. Waiting doesn't count.
pub spec fn practice_at(job: Job, row: Row, half: Int) -> Int {
  decreases (max(half, 0), 0)
  claim result >= 0

  if half <= 0 { return row.practice.get(job.project.id) else 0 }
  is_working = has_ready_skill(row.person.skills, left_at(job, half - 1))
  gained = if is_working { painted(job.project.id, row, half - 1) } else { 0 }
  practice_at(job, row, half - 1) + gained
}

// A half week is 1,200 minutes, which its projects share equally.
pub spec fn painted(id: ProjectId, row: Row, half: Int) -> Int {
  cell = row.cells.get(half) else return 0
  if cell.projects.has(id) { 1200 / cell.projects.size } else { 0 }
}

// Each project after the first takes the switching cost off every share.
pub spec fn undivided(id: ProjectId, costs: Assumptions, row: Row, half: Int) -> Int {
  cell = row.cells.get(half) else return 0
  if not cell.projects.has(id) { return 0 }
  match cell.projects.size {
    1 => 1200
    2 => 600 - 6 * costs.switching_cost
    else => 400 - 8 * costs.switching_cost
  }
}

// What's left of a share after both switching and learning.
pub spec fn discounted(
  id: ProjectId,
  costs: Assumptions,
  row: Row,
  half: Int,
  practice: Int,
) -> Int {
  minutes = undivided(id, costs, row, half)
  if row.person.knows.has(id) { minutes } else { at_newcomers_pace(costs, minutes, practice) }
}

// The pace climbs in a straight line from the starting pace to 100%. The result is rounded down.
pub spec fn at_newcomers_pace(costs: Assumptions, minutes: Int, practice: Int) -> Int {
  opaque

  claim if minutes == 0 { result == 0 }

  ramp = costs.learning_weeks * 2400
  if ramp == 0 or practice >= ramp { return minutes }
  minutes * (costs.starting_pace * (ramp - practice) + 100 * practice) / (100 * ramp)
}

// The two have the same work left at every point, up to the start of half week `last`.
pub spec fn keep_step(a: Job, b: Job, last: Int) -> Bool {
  every half in 0..=last { left_at(a, half) == left_at(b, half) }
}

pub proof fn work_never_grows(job: Job, early: Int, late: Int) {
  require 0 <= early <= late
  decreases late
  claim left_at(job, late).design <= left_at(job, early).design
  claim left_at(job, late).build <= left_at(job, early).build
  claim left_at(job, late).test <= left_at(job, early).test

  if early < late { work_never_grows(job, early, late - 1) }
}
