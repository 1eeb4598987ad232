// One project's work, burned down a half week at a time.
import ./account { Account }
import ./assumptions { Assumptions }
import ./cell { Cell, ProjectId }
import ./definition {
  Job, discounted, effort_at, finish_of, left_at, painted, practice_at, team_effort, undivided,
}
import ./person { Person, Row, max_practice }
import ./plan { Plan }
import ./project { Project }
import ./step {
  Offer, Step, burns_only_ready_work, has_ready_skill, is_fair, is_ready, ready_effort, ready_work,
  spends, take_step,
}
import ./work { Minutes, Skill, Work, amount, minutes_a_cell }

part proofs/burndown

// There's a step for each half week. After the last, `shortfall` is the work that's left, and
// `practice` is how long each row's person has worked on the project.
pub data Burndown { need: Work, steps: List<Step>, shortfall: Work, practice: List<Minutes> }

pub fn burn_down(plan: Plan, project: Project) -> Burndown {
  burn_down_rows(project, plan.rows, plan.halves(), plan.assumptions)
}

// This is for a part of the grid, or another team. It covers the rows' first `halves` half weeks.
pub fn burn_down_rows(
  project: Project,
  rows: [Row],
  halves: Size,
  assumptions: Assumptions,
) -> Burndown {
  proved require every row in rows { row.cells.size >= halves }
  proved require max_practice + halves * minutes_a_cell <= Int.max_value()
  claim result.need == project.need and result.steps.size == halves
  claim is_unbroken(result) and accounts_for(result, project.id, rows)
  spec job = Job { project, rows, costs: assumptions }
  claim follows(result, job)
  claim result.practice.size == rows.size
    and every at, row in rows { result.practice[at] == practice_at(job, row, halves) }

  need = project.need
  var left = need, steps = List<Step>()
  var practice: List<Minutes> = rows.map(row => row.practice_on(project.id))
  for half in 0..halves {
    invariant left == left_at(job, half) and steps.size == half and practice.size == rows.size
    invariant every at, row in rows { practice[at] == practice_at(job, row, half) }
    invariant every minutes in practice { minutes <= max_practice + half * minutes_a_cell }
    invariant every past in 0..half { step_follows(steps[past], job, past) }

    offers =
      List.filled_by(rows.size, at => offer(rows[at], half, project.id, practice[at], assumptions))
    step = take_step(left, offers)
    prove step_accounts_for(step, half, project.id, rows)
    proof right_offers_give_right_step(step, offers, job, half)
    gain_practice(edit practice, offers, left)
    left = step.after
    steps.push(step)
  }

  Burndown { need, steps, shortfall: left, practice }
}

// Each half week takes up where the last left off, and only productive time brings the work down.
pub spec fn is_unbroken(burndown: Burndown) -> Bool {
  (need, steps, left) = (burndown.need, burndown.steps, burndown.shortfall)
  left == left_before(need, steps, steps.size)
    and amount(left) == amount(need) - productive_time(steps)
    and every half in 0..steps.size {
      steps[half].before == left_before(need, steps, half) and burns_only_ready_work(steps[half])
    }
}

spec fn left_before(need: Work, steps: [Step], half: Int) -> Work {
  if half == 0 { need } else { steps[half - 1].after }
}

pub spec fn productive_time(steps: [Step]) -> Int {
  steps.sum(step => step.accounts.sum(it => it.productive))
}

// In every half week, each row has a fair account of the time that it's painted with the project.
pub spec fn accounts_for(burndown: Burndown, project: ProjectId, rows: [Row]) -> Bool {
  every half in 0..burndown.steps.size {
    step_accounts_for(burndown.steps[half], half, project, rows)
  }
}

spec fn step_accounts_for(step: Step, half: Int, project: ProjectId, rows: [Row]) -> Bool {
  step.accounts.size == rows.size and every at in 0..rows.size {
    half < rows[at].cells.size
      and 0 <= half
      and is_fair(
        step.accounts[at],
        rows[at].cells[half].share(project),
        rows[at].person.skills,
        step.before,
      )
      and has_cause_for_overhead(step.accounts[at], rows[at].person, rows[at].cells[half], project)
  }
}

// Only a newcomer learns, and only a split cell loses time to switching.
spec fn has_cause_for_overhead(
  spent: Account,
  person: Person,
  cell: Cell,
  project: ProjectId,
) -> Bool {
  (spent.learning == 0 or not person.knows.has(project))
    and (spent.switching == 0 or cell.projects.size > 1)
}

// The burndown is just what the paint, the people and the assumptions make it.
pub spec fn follows(burndown: Burndown, job: Job) -> Bool {
  burndown.shortfall == left_at(job, burndown.steps.size)
    and every half, step in burndown.steps { step_follows(step, job, half) }
}

pub spec fn step_follows(step: Step, job: Job, half: Int) -> Bool {
  step.before == left_at(job, half)
    and step.after == left_at(job, half + 1)
    and step.accounts.size == job.rows.size
    and every at, spent in step.accounts { account_follows(spent, job, at, half) }
}

// Someone who can work pays just the two discounts. The rest of their share is productive, as far
// as the rows above them have left any of the stage to do.
pub spec fn account_follows(spent: Account, job: Job, at: Int, half: Int) -> Bool {
  row = job.rows.get(at) else return false
  (share, left) = (painted(job.project.id, row, half), left_at(job, half))
  if not has_ready_skill(row.person.skills, left) {
    return spent.productive == 0 and spent.switching == 0 and spent.learning == 0
  }

  (focused, effort) = (undivided(job.project.id, job.costs, row, half), effort_at(job, row, half))
  room = max(0, ready_work(left) - team_effort(job, job.rows[..at], half))
  spent.switching == share - focused
    and spent.learning == focused - effort
    and spent.productive == min(effort, room)
}

fn offer(
  row: Row,
  half: Size,
  project: ProjectId,
  practice: Minutes,
  assumptions: Assumptions,
) -> Offer {
  claim is_offer_of(result, project, assumptions, row, half, practice)

  (cell, skills) = (row.cells[half], row.person.skills)
  share = cell.share(project)
  if share == 0 { return Offer { skills, share, focused: 0, effort: 0 } }

  focused = assumptions.after_switching(share, cell.projects.size)
  is_newcomer = not row.person.knows.has(project)
  effort = if is_newcomer { assumptions.after_learning(focused, practice) } else { focused }
  Offer { skills, share, focused, effort }
}

// People learn a project by working on it, so time spent waiting teaches them nothing.
fn gain_practice(edit practice: [Minutes], offers: [Offer], left: Work) {
  proved require practice.size == offers.size
  proved require every at, each in offers { practice[at] + each.share <= Int.max_value() }
  claim every at, each in offers {
    practice[at]
      == (old practice)[at] + if has_ready_skill(each.skills, left) { each.share } else { 0 }
  }

  for at, each in offers {
    if each.can_work_on(left) { practice[at] += each.share }
  }
}

// The half week in which the last of the work is done.
pub fn Burndown.finish(self) -> Size? {
  claim if is_unbroken(self) and (amount(@need) > 0 or @steps.size > 0) { is_finish(result, self) }
  claim every job: Job {
    if follows(self, job) { result == finish_of(job, @steps.size) }
  }

  @steps.find_where(step => step.after.open_stage() is none)
}

// There's a finish just when the productive time covers all that's needed, and it's the first half
// week to leave nothing undone.
pub spec fn is_finish(finish: Size?, burndown: Burndown) -> Bool {
  steps = burndown.steps
  (finish is none) == (productive_time(steps) < amount(burndown.need))
    and if finish is some(last) {
      last < steps.size
        and amount(steps[last].after) == 0
        and every half in 0..last { amount(steps[half].after) > 0 }
    }
}

// The half weeks from `first` up to `end`, which is just past the last of them.
pub data Span { key stage: Skill, first: Size, end: Size }

// When each stage was the open one. A stage that's skipped, or never reached, has no span.
pub fn Burndown.spans(self) -> List<Span> {
  claim every span in result { is_span(span, @steps) }
  claim every stage: Skill {
    if opens(stage, @steps) {
      any span in result { span.stage == stage }
    }
  }

  Skill.all.filter_map(stage => {
    first = try @steps.find_where(step => step.before.open_stage() == stage)
    last = try @steps.find_last_where(step => step.before.open_stage() == stage)
    Span { stage, first, end: last + 1 }
  })
}

// The stage is open at both ends of the span, and never outside it.
pub spec fn is_span(span: Span, steps: [Step]) -> Bool {
  span.first < span.end <= steps.size
    and is_ready(steps[span.first].before, span.stage)
    and is_ready(steps[span.end - 1].before, span.stage)
    and every half, step in steps {
      span.first <= half < span.end or not is_ready(step.before, span.stage)
    }
}

pub spec fn opens(stage: Skill, steps: [Step]) -> Bool {
  any step in steps { is_ready(step.before, stage) }
}

pub fn Burndown.account(self) -> Account {
  account.sum(@steps.map(step => account.sum(step.accounts)))
}
