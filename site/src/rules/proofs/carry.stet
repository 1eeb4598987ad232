part of carry

// `now` is the same job, begun `gone` half weeks later from where `was` had got to.
pub spec fn takes_up(was: Job, now: Job, gone: Int) -> Bool {
  id = was.project.id
  gone >= 0
    and (now.project.id, now.costs) == (id, was.costs)
    and was.helper is none
    and now.helper is none
    and now.project.need == left_at(was, gone)
    and now.rows.size == was.rows.size
    and every at, row in was.rows {
      now.rows[at].person.skills == row.person.skills
        and now.rows[at].person.knows.has(id) == row.person.knows.has(id)
        and is_shifted(row.cells, now.rows[at].cells, gone)
        and now.rows[at].practice_on(id) == practice_at(was, row, gone)
    }
}

// The two have the same work left and the same practice, at this half week of the later one.
spec fn is_level(was: Job, now: Job, gone: Int, half: Int) -> Bool {
  left_at(now, half) == left_at(was, gone + half) and every at, row in was.rows {
    now.rows.get(at) is some(moved)
      and practice_at(now, moved, half) == practice_at(was, row, gone + half)
  }
}

proof fn stays_level(was: Job, now: Job, gone: Int, half: Int) {
  require takes_up(was, now, gone) and half >= 0
  decreases half
  claim is_level(was, now, gone, half)

  if half > 0 {
    stays_level(was, now, gone, half - 1)
    same_effort_is_offered(was, now, gone, half - 1, was.rows.size)
  }
}

proof fn row_works_alike(was: Job, now: Job, gone: Int, half: Int, at: Int) {
  require takes_up(was, now, gone) and half >= 0 and is_level(was, now, gone, half)
  require 0 <= at < was.rows.size

  spec id = was.project.id
  claim painted(id, now.rows[at], half) == painted(id, was.rows[at], gone + half)
  claim undivided(id, now.costs, now.rows[at], half)
    == undivided(id, was.costs, was.rows[at], gone + half)
  claim effort_at(now, now.rows[at], half) == effort_at(was, was.rows[at], gone + half)
}

proof fn same_effort_is_offered(was: Job, now: Job, gone: Int, half: Int, count: Int) {
  require takes_up(was, now, gone) and half >= 0 and is_level(was, now, gone, half)
  require 0 <= count <= was.rows.size
  decreases count
  claim team_effort(now, now.rows[..count], half)
    == team_effort(was, was.rows[..count], gone + half)

  if count > 0 {
    at = count - 1
    same_effort_is_offered(was, now, gone, half, at)
    row_works_alike(was, now, gone, half, at)
  }
}

// Past the end of the grid, nothing gets done.
proof fn work_stops_at_the_end(job: Job, halves: Int, half: Int) {
  require job.helper is none and 0 <= halves <= half
  require every row in job.rows { row.cells.size == halves }
  decreases half
  claim left_at(job, half) == left_at(job, halves)

  if half > halves { work_stops_at_the_end(job, halves, half - 1) }
}

pub proof fn finish_moves_up(was: Job, now: Job, gone: Int, halves: Int) {
  require takes_up(was, now, gone) and gone <= halves and halves > 0
  require every row in was.rows { row.cells.size == halves }
  claim left_at(now, halves) == left_at(was, halves)
  claim if amount(now.project.need) > 0 {
    match finish_of(was, halves) {
      none => finish_of(now, halves) is none
      some(last) => gone <= last and finish_of(now, halves) == last - gone
    }
  }

  stays_level(was, now, gone, halves)
  work_stops_at_the_end(was, halves, gone + halves)
  if finish_of(was, halves) is some(last) {
    if last < gone {
      work_never_grows(was, last + 1, gone)
    } else {
      stays_level(was, now, gone, last + 1 - gone)
    }
  }

  if finish_of(now, halves) is some(last) {
    stays_level(was, now, gone, last + 1)
    if gone + last >= halves { work_stops_at_the_end(was, halves, gone + last + 1) }
  }
}

proof fn carrying_moves_no_ending(before: Plan, after: Plan, weeks: Int) {
  require is_carried(before, after, weeks * 2) and weeks > 0
  require after.start.monday().day_number() == before.start.monday().day_number() + weeks * 7
  claim every at, was in before.projects { ends_as_before(before, was, after, after.projects[at]) }

  halves = before.weeks * 2
  prove every at in 0..before.projects.size {
    ends_as_before(before, before.projects[at], after, after.projects[at])
  } by {
    (was, now) = (job_of(before, before.projects[at]), job_of(after, after.projects[at]))
    finish_moves_up(was, now, min(weeks * 2, halves), halves)

    prove finish_day(after, now.project) == finish_day(before, was.project) by {
      if was.project.launched is not none { work_never_grows(was, 0, min(weeks * 2, halves)) }
    }
  }
}

// The share belongs to `project` in the plan before, which is `successor` in the plan after.
proof fn share_keeps_minutes(
  before: Plan,
  after: Plan,
  project: Project,
  successor: Project,
  gone: Int,
  was: Forecast,
  now: Forecast,
  row: Int,
  half: Int,
  at: Int,
) {
  spec first = job_of(before, project)
  spec second = job_of(after, successor)

  require before.projects.has(project) and after.projects.has(successor)
  require takes_up(first, second, gone) and after.weeks == before.weeks
  require is_forecast_of(was, before) and is_forecast_of(now, after)
  require 0 <= row < before.rows.size and 0 <= half < before.weeks * 2 - gone
  require before.rows[row].cells[gone + half].projects.get(at) == project.id

  claim was.cells[row][gone + half].get(at) is some(earlier)
    and now.cells[row][half].get(at) is some(later)
    and later.account == earlier.account

  stays_level(first, second, gone, half)
  same_effort_is_offered(first, second, gone, half, row)
  share_follows(was, before, project, row, gone + half, at)
  share_follows(now, after, successor, row, half, at)
  share_is_fair(was, before, project, row, gone + half, at)
  share_is_fair(now, after, successor, row, half, at)
}

// The grid has moved on by `gone` half weeks, and each project that's still in the plan takes up
// from there. That's so of a carry, and of clearing launches, where no weeks have gone.
pub spec fn continues(before: Plan, after: Plan, gone: Int) -> Bool {
  after.weeks == before.weeks
    and after.rows.size == before.rows.size
    and (every at, row in before.rows { is_shifted(row.cells, after.rows[at].cells, gone) })
    and every successor in after.projects {
      any project in before.projects {
        takes_up(job_of(before, project), job_of(after, successor), gone)
      }
    }
}

pub proof fn continuing_keeps_minutes(
  before: Plan,
  after: Plan,
  gone: Int,
  was: Forecast,
  now: Forecast,
) {
  // If the whole grid has gone, there's no cell to compare.
  require gone >= before.weeks * 2 or (gone >= 0 and continues(before, after, gone))
  require is_forecast_of(was, before) and is_forecast_of(now, after)
  claim keeps_minutes(was, now, gone)

  prove every row in 0..before.rows.size {
    every half in 0..before.weeks * 2 - gone { has_same_minutes(was, now, gone, row, half) }
  } by {
    prove every at in 0..before.rows[row].cells[gone + half].projects.size {
      now.cells[row][half][at].account == was.cells[row][gone + half][at].account
    } by {
      id = after.rows[row].cells[half].projects[at]
      if before.project(id) is some(project) and after.project(id) is some(successor) {
        share_keeps_minutes(before, after, project, successor, gone, was, now, row, half, at)
      }
    }
  }
}
