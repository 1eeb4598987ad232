part of holdup

// `trial` has just the rows that are painted with the project, and then a row for the helper.
spec fn stands_in_for(trial: Job, job: Job, helper: Row, halves: Int) -> Bool {
  id = job.project.id
  rows = job.rows.filter(row => is_on(id, row)) + [helper]
  identical(trial, Job { ..job, rows, helper: none })
    and (job.helper is some(skill) and helper.person.skills == [skill])
    and helper.person.knows.has(id)
    and helper.cells.size == halves
    and every cell in helper.cells { cell.projects == [id] }
}

proof fn trial_keeps_step(trial: Job, job: Job, helper: Row, halves: Int, last: Int) {
  require stands_in_for(trial, job, helper, halves) and 0 <= last <= halves
  decreases last
  claim keep_step(trial, job, last)

  if last > 0 {
    half = last - 1
    trial_keeps_step(trial, job, helper, halves, half)
    prove every row in trial.rows { effort_at(trial, row, half) == effort_at(job, row, half) }

    prove team_effort(trial, trial.rows, half) == team_effort(job, trial.rows, half)
    others_add_nothing(job, job.rows, half)
    prove effort_at(job, helper, half) == help(job, left_at(job, half))

    // So the trial's team brings just what the whole squad and the helper would.
    prove team_effort(job, trial.rows, half)
      == team_effort(job, job.rows, half) + effort_at(job, helper, half)
  }
}

proof fn others_add_nothing(job: Job, rows: [Row], half: Int) {
  claim team_effort(job, rows.filter(row => is_on(job.project.id, row)), half)
    == team_effort(job, rows, half)

  prove every row in rows { is_on(job.project.id, row) or effort_at(job, row, half) == 0 }

  if rows.size > 0 { others_add_nothing(job, rows[..rows.size - 1], half) }
}

proof fn span_has_stages_length(burndown: Burndown, job: Job, span: Span) {
  require follows(burndown, job) and is_span(span, burndown.steps)
  claim length_of(job, span.stage, burndown.steps.size) == span.end - span.first
  claim job.project.need.at(span.stage) > 0

  work_never_grows(job, 0, span.first)
  prove every half in span.first..span.end { is_ready(left_at(job, half), span.stage) } by {
    work_never_grows(job, half, span.end - 1)
  }

  prove every half in 0..burndown.steps.size {
    is_ready(left_at(job, half), span.stage) == (span.first <= half < span.end)
  }

  prove every count in 0..=burndown.steps.size {
    length_of(job, span.stage, count) == max(0, min(count, span.end) - span.first)
  }
}

proof fn spans_are_in_order(burndown: Burndown, job: Job, a: Span, b: Span) {
  require follows(burndown, job) and is_span(a, burndown.steps) and is_span(b, burndown.steps)
  claim if a.first <= b.first { Int(a.stage) <= Int(b.stage) }

  if a.first <= b.first { work_never_grows(job, a.first, b.first) }
}

proof fn unopened_stage_is_untouched(job: Job, stage: Skill, halves: Int) {
  decreases max(halves, 0)
  claim left_at(job, halves).at(stage) == job.project.need.at(stage)
    or any half in 0..halves { is_ready(left_at(job, half), stage) }

  if halves > 0 { unopened_stage_is_untouched(job, stage, halves - 1) }
}

proof fn best_trial_is_bottleneck(
  burndown: Burndown,
  job: Job,
  trials: [(Span, Int)],
  best: Span,
  most_saved: Int,
) {
  spec halves = burndown.steps.size

  require follows(burndown, job) and amount(burndown.shortfall) == 0
  require is_span(best, burndown.steps) and most_saved == time_saved(job, best.stage, halves)
  require every trial in trials {
    (span, saved) = trial
    is_span(span, burndown.steps) and saved == time_saved(job, span.stage, halves)
  }

  require every trial in trials {
    (span, saved) = trial
    (saved, span.end - span.first, -span.first) <= (most_saved, best.end - best.first, -best.first)
  }

  require every stage: Skill {
    if opens(stage, burndown.steps) {
      any trial in trials { trial.0.stage == stage }
    }
  }

  claim is_bottleneck(best.stage, job, halves)

  span_has_stages_length(burndown, job, best)
  prove every trial in trials { outranks(best.stage, trial.0.stage, job, halves) } by {
    span_has_stages_length(burndown, job, trial.0)
    spans_are_in_order(burndown, job, best, trial.0)
  }

  prove every stage: Skill {
    job.project.need.at(stage) == 0 or opens(stage, burndown.steps)
  } by {
    unopened_stage_is_untouched(job, stage, halves)
  }
}

// Until a stage opens, leaving it and the later ones out changes nothing about the work before it.
proof fn earlier_work_keeps_step(job: Job, earlier: Job, stage: Skill, last: Int) {
  require is_lead_up(earlier, job, stage) and last >= 0
  require every half in 0..last { amount(work_before(stage, left_at(job, half))) > 0 }
  decreases last
  claim left_at(earlier, last) == work_before(stage, left_at(job, last))
  claim every row in job.rows {
    practice_at(earlier, row, last) == practice_at(job, row, last)
  }

  if last > 0 {
    half = last - 1
    earlier_work_keeps_step(job, earlier, stage, half)
    prove every row in job.rows { effort_at(earlier, row, half) == effort_at(job, row, half) }
  }
}

spec fn is_lead_up(earlier: Job, job: Job, stage: Skill) -> Bool {
  identical(earlier, Job { ..job, project: earlier.project })
    and job.helper is none
    and earlier.project.id == job.project.id
    and earlier.project.need == work_before(stage, job.project.need)
}

proof fn earlier_work_finishes(job: Job, earlier: Job, stage: Skill, halves: Int) {
  require is_lead_up(earlier, job, stage) and halves >= 0
  require is_ready(left_at(job, halves), stage) and not gets_a_turn(job, stage, halves)
  claim amount(left_at(earlier, halves)) == 0

  prove every half in 0..halves { amount(work_before(stage, left_at(job, half))) > 0 } by {
    work_never_grows(job, half, halves)
  }

  earlier_work_keeps_step(job, earlier, stage, halves)
}

// Help with a stage that never opens changes nothing.
proof fn idle_help_keeps_step(job: Job, stage: Skill, last: Int) {
  require job.helper is none and last >= 0 and not gets_a_turn(job, stage, last)
  decreases last

  spec helped = Job { ..job, helper: stage }
  claim left_at(helped, last) == left_at(job, last)
  claim every row in job.rows {
    practice_at(helped, row, last) == practice_at(job, row, last)
  }

  if last > 0 {
    half = last - 1
    idle_help_keeps_step(job, stage, half)
    prove every row in job.rows { effort_at(helped, row, half) == effort_at(job, row, half) }
  }
}

spec fn is_trial_of(trial: Trial, job: Job, halves: Int) -> Bool {
  trial.left == left_with_help(job, trial.skill, halves)
    and trial.finish == finish_of(Job { ..job, helper: trial.skill }, halves)
}

// A trial has a finish just when it leaves nothing undone.
proof fn trial_finishes_or_falls_short(trial: Trial, job: Job, halves: Int) {
  require is_trial_of(trial, job, halves) and halves > 0
  claim (trial.finish is none) == (trial.left > 0)

  if trial.finish is some(last) {
    work_never_grows(Job { ..job, helper: trial.skill }, last + 1, halves)
  }
}

proof fn best_trial_helps_most(burndown: Burndown, job: Job, trials: [Trial], best: Trial) {
  spec halves = burndown.steps.size

  require follows(burndown, job) and job.helper is none and halves > 0
  require is_trial_of(best, job, halves)
  require every trial in trials { is_trial_of(trial, job, halves) }
  require every trial in trials {
    (best.left, best.finish else halves, -Int(best.skill))
      <= (trial.left, trial.finish else halves, -Int(trial.skill))
  }

  require every stage: Skill {
    if opens(stage, burndown.steps) {
      any trial in trials { trial.skill == stage }
    }
  }

  claim (best.finish is none) == (best.left > 0)
  claim if best.left < amount(burndown.shortfall) {
    helps_most(best.skill, job, halves)
  } else {
    is_past_help(job, halves)
  }

  trial_finishes_or_falls_short(best, job, halves)
  prove every trial in trials { outdoes(best.skill, trial.skill, job, halves) }

  prove every stage: Skill {
    opens(stage, burndown.steps) or left_with_help(job, stage, halves) == amount(burndown.shortfall)
  } by {
    if not gets_a_turn(job, stage, halves) { idle_help_keeps_step(job, stage, halves) }
  }
}
