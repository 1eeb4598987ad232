// Everything that the product lead has entered. The forecast is worked out from this alone.
import json { Json }
import ./assumptions { Assumptions }
import ./calendar { PlanDate, Weeks }
import ./cell { Cell, Dab, ProjectId }
import ./person { Person, PersonId, Row, loses_only }
import ./project { Color, Project }
import ./work { Minutes }

// Only this module can change a plan. Painting and the assumptions are at the end of this file.
part changes/projects, changes/people, changes/weeks

pub type Plan {
  pub readonly start: PlanDate,  // The plan begins on the Monday of this date's week.
  pub readonly weeks: Weeks,
  pub readonly assumptions: Assumptions,
  pub readonly projects: List<Project>,
  pub readonly rows: List<Row>,
}
  claim every row in @rows { row.cells.size == @weeks * 2 }
  // All paint belongs to one of the projects, so the forecast can't overlook any.
  // allow(slow-guard): A squad has a handful of projects.
  claim every row in @rows {
    every cell in row.cells {
      every id in cell.projects {
        any project in @projects { project.id == id }
      }
    }
  }
  // A new project may get an old one's id, and mustn't inherit its practice.
  // allow(slow-guard): As above.
  claim every row in @rows {
    every id, _ in row.practice {
      any project in @projects { project.id == id }
    }
  }
  // allow(slow-guard): As above.
  claim every b in 0..@projects.size {
    every a in 0..b { @projects[a].id != @projects[b].id }
  }
  // allow(slow-guard): A squad has a few dozen people at most.
  claim every b in 0..@rows.size {
    every a in 0..b { @rows[a].person.id != @rows[b].person.id }
  }

pub Plan is Json { is_saved = true }

pub fn Plan.new(start: PlanDate, weeks: Weeks) -> Plan {
  Plan { start, weeks, assumptions: Assumptions {}, projects: [], rows: [] }
}

// How many half weeks the grid has.
pub fn Plan.halves(self) -> Int { @weeks * 2 }

pub fn Plan.painted_cells(self) -> Int { @rows.sum(row => row.cells.count(it => it.is_painted())) }

pub fn Plan.project(self, id: ProjectId) -> Project? {
  @projects.first_where(project => project.id == id)
}

pub fn Plan.veterans_of(self, project: ProjectId) -> List<PersonId> {
  claim every row in @rows { result.has(row.person.id) == row.person.knows.has(project) }

  @rows.filter(row => row.person.knows.has(project)).map(row => row.person.id)
}

pub fn Plan.unused_project_id(self) -> ProjectId {
  claim every project in @projects { project.id != result }

  unused_id(@projects.map(it => it.id))
}

pub fn Plan.unused_person_id(self) -> PersonId {
  claim every row in @rows { row.person.id != result }

  unused_id(@rows.map(it => it.person.id))
}

fn unused_id(taken: [Int]) -> Int {
  var id = taken.size + 1
  while taken.has(id) {
    invariant id + taken.count(it => it >= id) <= 2 * taken.size + 1
    decreases taken.count(it => it >= id)

    id += 1
  }

  id
}

pub fn Plan.least_used_color(self) -> Color {
  Color.all.min_by(color => @projects.count(it => it.color == color)) else panic("there are colors")
}

pub fn Plan.set_assumptions(edit self, assumptions: Assumptions) {
  claim identical(self, Plan { ..old self, assumptions })

  @assumptions = assumptions
}

// A brush whose project has been removed does nothing.
pub fn Plan.dab(edit self, row: Size, half: Size, dab: Dab) {
  require row < @rows.size and half < @weeks * 2

  if dab is :fill(id) | :split(id) {
    if not @projects.any(project => project.id == id) { return }
  }

  @rows[row].cells[half] = @rows[row].cells[half].dabbed(dab)
}

// The two plans differ in nothing but what's in their cells.
pub spec fn is_repainted(before: Plan, after: Plan) -> Bool {
  (after.start, after.weeks, after.assumptions) == (before.start, before.weeks, before.assumptions)
    and after.projects == before.projects
    and after.rows.size == before.rows.size
    and every at in 0..before.rows.size { differ_only_in_cells(before.rows[at], after.rows[at]) }
}

pub spec fn differ_only_in_cells(was: Row, now: Row) -> Bool {
  now.person == was.person and identical(now.practice, was.practice)
}
