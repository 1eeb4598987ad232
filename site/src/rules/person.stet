// A person, and their row of the grid.
// A person, and their row of the grid.
import json { Json }
import ./cell { Cell, ProjectId }
import ./work { Minutes, Skill }

pub type PersonId = Int

// A person is a newcomer to every project that isn't in `knows`.
pub data Person is Json {
  key id: PersonId,
  name: Text,
  skills: List<Skill>,
  knows: List<ProjectId> = [],
}

// This is millions of years, so it refuses only a damaged file, whose sums could overflow.
pub const max_practice = 1_000_000_000_000
pub type Practice = Minutes where it <= max_practice

// `practice` has the time that the person worked on each project, in weeks that have left the grid.
pub data Row is Json {
  person: Person,
  cells: List<Cell>,
  practice: Map<ProjectId, Practice> = Map(),
}

pub fn Row.practice_on(self, project: ProjectId) -> Practice { @practice.get(project) else 0 }

pub fn Row.without(self, project: ProjectId) -> Row {
  claim loses_only(project, self, result)

  var practice = @practice
  _ = practice.swap_remove(project)
  Row {
    person: Person { ..@person, knows: @person.knows.filter(id => id != project) },
    cells: @cells.map(cell => cell.without(project)),
    practice,
  }
}

// The row keeps its time off, and all that has to do with the other projects.
pub spec fn loses_only(project: ProjectId, was: Row, now: Row) -> Bool {
  now.person == Person { ..was.person, knows: now.person.knows }
    and now.person.knows == was.person.knows.filter(id => id != project)
    and not now.practice.has(project)
    and (every id: ProjectId { id == project or now.practice_on(id) == was.practice_on(id) })
    and now.cells.size == was.cells.size
    and (every half, cell in was.cells { cell.projects.has(project) or now.cells[half] == cell })
    and every half, cell in was.cells {
      now.cells[half].is_off == cell.is_off and every id: ProjectId {
        now.cells[half].projects.has(id) == (cell.projects.has(id) and id != project)
      }
    }
}

// Cells past the new length are dropped, and any that are added are free.
pub fn Row.resized(self, halves: Size) -> Row {
  Row { ..self, cells: List.filled_by(halves, half => @cells.get(half) else Cell()) }
}

// The first `gone` cells are dropped, and free ones at the end keep the row's length.
pub fn Row.shifted(self, gone: Int) -> Row {
  Row { ..self, cells: List.filled_by(@cells.size, half => @cells.get(gone + half) else Cell()) }
}
