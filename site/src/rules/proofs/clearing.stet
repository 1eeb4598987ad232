part of clearing

proof fn filter_twice(projects: [Project], ids: [ProjectId], id: ProjectId, more: [ProjectId]) {
  require more == ids + [id]
  decreases projects.size
  claim projects.filter(it => not ids.has(it.id)).filter(it => it.id != id)
    == projects.filter(it => not more.has(it.id))

  if projects.size > 0 { filter_twice(projects[..projects.size - 1], ids, id, more) }
}

proof fn filter_one_out(projects: [Project], at: Int, id: ProjectId) {
  require 0 <= at < projects.size
  require every other, project in projects { (project.id == id) == (other == at) }
  claim projects.filter(it => it.id != id) == projects.without(at)
}

// `after` is `before` with one more project removed, which has no paint.
proof fn one_more_is_cleared(
  first: Plan,
  before: Plan,
  after: Plan,
  ids: [ProjectId],
  id: ProjectId,
  more: [ProjectId],
) {
  require is_cleared(first, before, ids) and more == ids + [id]
  require every row in first.rows {
    every cell in row.cells { not cell.projects.has(id) }
  }

  require (after.start, after.weeks, after.assumptions)
    == (before.start, before.weeks, before.assumptions)
  require match before.projects.find_where(it => it.id == id) {
    some(at) =>
      after.projects == before.projects.without(at) and lose_only(id, before.rows, after.rows)
    none => identical(after, before)
  }

  claim is_cleared(first, after, more)

  filter_twice(first.projects, ids, id, more)
  match before.projects.find_where(it => it.id == id) {
    some(at) => filter_one_out(before.projects, at, id)
    none => filter_all(before.projects, it => it.id != id)
  }

  prove after.projects == first.projects.filter(it => not more.has(it.id))
  prove after.rows.size == first.rows.size
  prove every at, row in first.rows { after.rows[at].cells == row.cells }
}

// What's left is each project's same job, taken up no half weeks later.
proof fn clearing_continues(before: Plan, after: Plan, ids: [ProjectId]) {
  require is_cleared(before, after, ids)
  claim continues(before, after, 0)

  prove every project in after.projects {
    before.projects.has(project) and takes_up(job_of(before, project), job_of(after, project), 0)
  }
}

proof fn clearing_moves_no_ending(before: Plan, after: Plan, ids: [ProjectId]) {
  require is_cleared(before, after, ids)
  claim every project in after.projects { ends_as_before(before, project, after, project) }

  prove every project in after.projects { ends_as_before(before, project, after, project) } by {
    finish_moves_up(job_of(before, project), job_of(after, project), 0, before.weeks * 2)
  }
}
