part of remedies

// More practice would make this person no faster.
spec fn is_up_to_speed(job: Job, row: Row, half: Int) -> Bool {
  row.person.knows.has(job.project.id)
    or job.costs.starting_pace == 100
    or practice_at(job, row, half) >= job.costs.learning_weeks * 2400
}

// The person can't work, or else has nothing to learn, and the rows above finish the stage.
spec fn is_needless(job: Job, at: Int, half: Int) -> Bool {
  row = job.rows.get(at) else return false
  left = left_at(job, half)
  not has_ready_skill(row.person.skills, left)
    or (is_up_to_speed(job, row, half)
      and team_effort(job, job.rows[..at], half) >= ready_work(left))
}

// Before half week `last`, the project has the same paint, or has lost only some that was needless.
spec fn is_trimmed(was: Job, now: Job, last: Int) -> Bool {
  now == Job { ..was, rows: now.rows }
    and was.helper is none
    and now.rows.size == was.rows.size
    and every at, row in was.rows {
      differ_only_in_cells(row, now.rows[at])
        and every half in 0..last { is_kept_or_needless(was, now, at, half) }
    }
}

spec fn is_kept_or_needless(was: Job, now: Job, at: Int, half: Int) -> Bool {
  (some(before), some(after)) = (was.rows.get(at), now.rows.get(at)) else return false
  share = painted(was.project.id, after, half)
  share == painted(was.project.id, before, half) or (share == 0 and is_needless(was, at, half))
}

// Erasing a cell can cost someone practice, but only once they have no use for more.
spec fn has_same_pace(was: Job, now: Job, at: Int, half: Int) -> Bool {
  (some(before), some(after)) = (was.rows.get(at), now.rows.get(at)) else return false
  practice_at(now, after, half) == practice_at(was, before, half)
    or (is_up_to_speed(was, before, half) and is_up_to_speed(now, after, half))
}

// This is why the loss is rounded up: a cell that shows no learning had none to give.
proof fn full_pace_loses_nothing(job: Job, row: Row, half: Int) {
  spec minutes = undivided(job.project.id, job.costs, row, half)
  spec effort = discounted(job.project.id, job.costs, row, half, practice_at(job, row, half))
  claim effort >= 0 and (effort == minutes) == (minutes == 0 or is_up_to_speed(job, row, half))
}

proof fn trimming_keeps_step(was: Job, now: Job, last: Int) {
  require is_trimmed(was, now, last) and last >= 0
  decreases last
  claim keep_step(was, now, last)
  claim every at in 0..was.rows.size { has_same_pace(was, now, at, last) }

  if last > 0 {
    half = last - 1
    trimming_keeps_step(was, now, half)
    same_work_is_done(was, now, half, was.rows.size)

    // The same work is left, so the same people can work in the next half week.
    prove left_at(now, last) == left_at(was, last)
  }
}

// The first `count` rows get as much of the stage done as they did.
proof fn same_work_is_done(was: Job, now: Job, half: Int, count: Int) {
  require is_trimmed(was, now, half + 1) and half >= 0 and 0 <= count <= was.rows.size
  require left_at(now, half) == left_at(was, half)
  require every at in 0..was.rows.size { has_same_pace(was, now, at, half) }
  decreases count

  spec room = ready_work(left_at(was, half))
  claim min(room, team_effort(now, now.rows[..count], half))
    == min(room, team_effort(was, was.rows[..count], half))

  if count > 0 {
    at = count - 1
    (before, after) = (was.rows[at], now.rows[at])
    same_work_is_done(was, now, half, at)
    full_pace_loses_nothing(was, before, half)
    prove effort_at(now, after, half) == effort_at(was, before, half)
      or team_effort(was, was.rows[..at], half) >= room
  }
}

proof fn wasted_cell_is_needless(
  plan: Plan,
  forecast: Forecast,
  project: Project,
  row: Int,
  half: Int,
) {
  require is_forecast_of(forecast, plan) and plan.projects.has(project)
  require 0 <= row < plan.rows.size and 0 <= half < plan.weeks * 2
  require does_no_good(forecast, row, half) and plan.rows[row].cells[half].projects.has(project.id)
  claim is_needless(job_of(plan, project), row, half)

  job = job_of(plan, project)
  if plan.rows[row].cells[half].projects.find(project.id) is some(at) {
    share_follows(forecast, plan, project, row, half, at)
    full_pace_loses_nothing(job, plan.rows[row], half)
  }
}

proof fn freeing_moves_nothing(before: Plan, after: Plan, forecast: Forecast) {
  require is_forecast_of(forecast, before)
    and is_freed_up_to(before.rows.size, 0, before, after, forecast)
  claim every project in before.projects { goes_as_before(project, before, after) }

  halves = before.weeks * 2
  prove every project in before.projects { goes_as_before(project, before, after) } by {
    (was, now) = (job_of(before, project), job_of(after, project))
    prove every row in 0..before.rows.size {
      every half in 0..halves { is_kept_or_needless(was, now, row, half) }
    } by {
      if does_no_good(forecast, row, half)
          and before.rows[row].cells[half].projects.has(project.id) {
        wasted_cell_is_needless(before, forecast, project, row, half)
      }
    }

    trimming_keeps_step(was, now, halves)
  }
}

proof fn waiting_cell_is_kept(
  plan: Plan,
  forecast: Forecast,
  project: Project,
  row: Int,
  half: Int,
) {
  spec job = job_of(plan, project)

  require is_forecast_of(forecast, plan) and plan.projects.has(project)
  require 0 <= row < plan.rows.size and 0 <= half < plan.weeks * 2
  require finish_of(job, plan.weeks * 2) is none and waits_on(job, plan.rows[row], half)

  claim not is_freeable(forecast, row, half)

  if plan.rows[row].cells[half].projects.find(project.id) is some(at) {
    early_share_waits(forecast, plan, project, row, half, at)
  }
}

proof fn freeing_keeps_waiting_paint(before: Plan, after: Plan, forecast: Forecast) {
  require is_forecast_of(forecast, before)
    and is_freed_up_to(before.rows.size, 0, before, after, forecast)
  claim every project in before.projects { keeps_waiting_paint(project, before, after) }

  prove every project in before.projects { keeps_waiting_paint(project, before, after) } by {
    job = job_of(before, project)
    if finish_of(job, before.weeks * 2) is none {
      prove every row in 0..before.rows.size {
        every half in 0..before.weeks * 2 {
          if waits_on(job, before.rows[row], half) { not is_freeable(forecast, row, half) }
        }
      } by {
        waiting_cell_is_kept(before, forecast, project, row, half)
      }
    }
  }
}

// Filling goes forward in time, so it never changes the stage that an earlier cell was painted for.
// The latest cell was in half week `reached`.
spec fn is_filled_up_to(reached: Int, before: Plan, after: Plan, project: Project) -> Bool {
  job = job_of(after, project)
  only_fills(before, after, project.id)
    and 0 <= reached < after.weeks * 2
    and every row in 0..after.rows.size {
      every half in 0..after.weeks * 2 {
        (is_unchanged(before, after, row, half)
            or (half <= reached and can_work(after, project, row, half)))
          and (half >= reached or not is_free_for(left_at(job, reached), after, project, row, half))
      }
    }
}

proof fn filling_goes_forward(
  first: Plan,
  before: Plan,
  after: Plan,
  project: Project,
  reached: Int,
  row: Int,
  half: Int,
) {
  require is_filled_up_to(reached, first, before, project)
    and is_first_opening(before, project, row, half)
  require only_fills(before, after, project.id)
  require every r in 0..before.rows.size {
    every h in 0..before.weeks * 2 {
      (r == row and h == half) or is_unchanged(before, after, r, h)
    }
  }

  claim is_filled_up_to(half, first, after, project)

  (was, now, halves) = (job_of(before, project), job_of(after, project), before.weeks * 2)
  prove half >= reached by {
    if half < reached { work_never_grows(was, half, reached) }
    work_never_grows(was, reached, halves)
  }

  trimming_keeps_step(was, now, half)
  prove every r in 0..after.rows.size {
    every h in 0..halves {
      is_unchanged(first, after, r, h) or (h <= half and can_work(after, project, r, h))
    }
  }

  prove every r in 0..after.rows.size {
    every h in 0..half { not is_free_for(left_at(now, half), after, project, r, h) }
  } by {
    prove not is_opening(before, project, r, h) and is_unchanged(before, after, r, h)
  }
}

proof fn filling_spares_other_projects(before: Plan, after: Plan, id: ProjectId) {
  require only_fills(before, after, id)
  claim every other in after.projects { other.id == id or goes_as_before(other, before, after) }

  prove every other in after.projects {
    if other.id != id { goes_as_before(other, before, after) }
  } by {
    trimming_keeps_step(job_of(before, other), job_of(after, other), before.weeks * 2)
  }
}
