part of definition

// The two have the same work left at every point, up to the start of half week `last`.
pub spec fn keep_step(a: Job, b: Job, last: Int) -> Bool {
  every half in 0..=last { left_at(a, half) == left_at(b, half) }
}

pub proof fn same_finish(a: Job, b: Job, halves: Int) {
  require keep_step(a, b, halves)
  decreases max(halves, 0)
  claim finish_of(a, halves) == finish_of(b, halves)

  if halves > 0 { same_finish(a, b, halves - 1) }
}

pub proof fn work_never_grows(job: Job, early: Int, late: Int) {
  require 0 <= early <= late
  decreases late
  claim left_at(job, late).design <= left_at(job, early).design
  claim left_at(job, late).build <= left_at(job, early).build
  claim left_at(job, late).test <= left_at(job, early).test

  if early < late { work_never_grows(job, early, late - 1) }
}
