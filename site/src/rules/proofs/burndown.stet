part of burndown

spec fn is_offer_of(
  made: Offer,
  id: ProjectId,
  costs: Assumptions,
  row: Row,
  half: Int,
  practice: Int,
) -> Bool {
  made.skills == row.person.skills
    and made.share == painted(id, row, half)
    and made.focused == undivided(id, costs, row, half)
    and made.effort == discounted(id, costs, row, half, practice)
}

// A step that spends the right offers is the step that the definition gives.
proof fn right_offers_give_right_step(step: Step, offers: [Offer], job: Job, half: Int) {
  require half >= 0 and step.before == left_at(job, half) and offers.size == job.rows.size
  require every at, row in job.rows {
    is_offer_of(offers[at], job.project.id, job.costs, row, half, practice_at(job, row, half))
  }

  require spends(step, offers) and job.helper is none
  claim step_follows(step, job, half)

  prove every count in 0..=offers.size {
    offers[..count].sum(it => ready_effort(it, step.before))
      == team_effort(job, job.rows[..count], half)
  }
}
