// Clearing old launches in a carry. Here `carried` is what `carried_to` made of the plan `before`.
import time { Date }
import ./carry {
  continues, continuing_keeps_minutes, ends_as_before, finish_moves_up, keeps_minutes, takes_up,
}
import ./cell { ProjectId }
import ./definition { job_of }
import ./forecast { predict }
import ./person { Person, Row }
import ./plan { Plan, lose_only }
import ./project { Project }

part proofs/clearing

pub const days_until_old = 14

// The old launches that can be cleared, in the order of their lanes.
pub fn launches_to_clear(before: Plan, carried: Plan) -> List<Project> {
  claim result == before.projects.filter(it => is_clearable(it, carried))

  before.projects.filter(it => is_old(it, carried.start) and not has_paint(carried, it.id))
}

spec fn is_clearable(project: Project, carried: Plan) -> Bool {
  project.launched is some(date)
    and date.day_number() + 14 <= carried.start.day_number()
    and every row in carried.rows {
      every cell in row.cells { not cell.projects.has(project.id) }
    }
}

// The other old launches. Clearing one would change cells that stay, and any project that shares a
// cell with it might finish sooner. A carry promises to do neither.
pub fn launches_still_painted(before: Plan, carried: Plan) -> List<Project> {
  before.projects.filter(it => is_old(it, carried.start) and has_paint(carried, it.id))
}

fn is_old(project: Project, monday: Date) -> Bool {
  project.launched is some(date) and time.days_between(date, monday) >= days_until_old
}

fn has_paint(plan: Plan, id: ProjectId) -> Bool {
  plan.rows.any(row => row.cells.any(cell => cell.projects.has(id)))
}

pub fn clear_launches(edit carried: Plan, before: Plan, ticked: [ProjectId]) {
  spec was = old carried
  spec listed = launches_to_clear(before, was).map(it => it.id)
  claim is_cleared(was, carried, listed.filter(id => ticked.has(id)))

  // Whatever is ticked, a project that hadn't launched stays, and no date or minute moves.
  claim every project in was.projects {
    if any it in before.projects { it.id == project.id and it.launched is none } {
      carried.projects.has(project)
    }
  }

  claim every project in carried.projects { ends_as_before(was, project, carried, project) }
  claim keeps_minutes(predict(was), predict(carried), 0)

  ids = launches_to_clear(before, carried).map(it => it.id).filter(id => ticked.has(id))
  for at, id in ids {
    invariant is_cleared(was, carried, ids[..at])

    spec so_far = carried
    carried.remove_project(id)
    proof one_more_is_cleared(was, so_far, carried, ids[..at], id, ids[..at + 1])
  }

  proof clearing_moves_no_ending(was, carried, ids)
  proof clearing_continues(was, carried, ids)
  proof continuing_keeps_minutes(was, carried, 0, predict(was), predict(carried))
}

// The plan has lost just these projects, and what people knew of them. Every cell is as it was.
spec fn is_cleared(was: Plan, now: Plan, ids: [ProjectId]) -> Bool {
  (now.start, now.weeks, now.assumptions) == (was.start, was.weeks, was.assumptions)
    and now.projects == was.projects.filter(it => not ids.has(it.id))
    and now.rows.size == was.rows.size
    and every at, row in was.rows {
      now.rows[at].cells == row.cells
        and now.rows[at].person == Person { ..row.person, knows: now.rows[at].person.knows }
        and every project in was.projects {
          remembers(row, now.rows[at], project.id, not ids.has(project.id))
        }
    }
}

spec fn remembers(was: Row, now: Row, id: ProjectId, is_kept: Bool) -> Bool {
  now.person.knows.has(id) == (is_kept and was.person.knows.has(id))
    and now.practice_on(id) == if is_kept { was.practice_on(id) } else { 0 }
}
