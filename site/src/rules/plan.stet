// Everything that the product lead has entered. The forecast is worked out from this alone.
import json { Json }
import ./assumptions { Assumptions }
import ./calendar { PlanDate, Weeks }
import ./cell { Cell, Dab, ProjectId }
import ./project { Color, Project }
import ./work { Minutes, Skill }

pub type PersonId = Int

// A person is a newcomer to every project that isn't in `knows`.
pub data Person is Json {
  key id: PersonId,
  name: Text,
  skills: List<Skill>,
  knows: List<ProjectId> = [],
}

// This is millions of years, so it refuses only a damaged file, whose sums could overflow.
pub const max_practice = 1_000_000_000_000
pub type Practice = Minutes where it <= max_practice

// `practice` has the time that the person worked on each project, in weeks that have left the grid.
pub data Row is Json {
  person: Person,
  cells: List<Cell>,
  practice: Map<ProjectId, Practice> = Map(),
}

pub fn Row.practice_on(self, project: ProjectId) -> Practice { @practice.get(project) else 0 }

pub type Plan {
  pub readonly start: PlanDate,  // The plan begins on the Monday of this date's week.
  pub readonly weeks: Weeks,
  pub readonly assumptions: Assumptions,
  pub readonly projects: List<Project>,
  pub readonly rows: List<Row>,
}
  claim every row in @rows { row.cells.size == @weeks * 2 }
  // All paint belongs to one of the projects, so the forecast can't overlook any.
  // allow(slow-guard): A squad has a handful of projects.
  claim every row in @rows {
    every cell in row.cells {
      every id in cell.projects {
        any project in @projects { project.id == id }
      }
    }
  }
  // A new project may get an old one's id, and mustn't inherit its practice.
  // allow(slow-guard): As above.
  claim every row in @rows {
    every id, _ in row.practice {
      any project in @projects { project.id == id }
    }
  }
  // allow(slow-guard): As above.
  claim every b in 0..@projects.size {
    every a in 0..b { @projects[a].id != @projects[b].id }
  }
  // allow(slow-guard): A squad has a few dozen people at most.
  claim every b in 0..@rows.size {
    every a in 0..b { @rows[a].person.id != @rows[b].person.id }
  }

pub Plan is Json { is_saved = true }

pub fn Plan.new(start: PlanDate, weeks: Weeks) -> Plan {
  Plan { start, weeks, assumptions: Assumptions {}, projects: [], rows: [] }
}

// The two plans differ in nothing but what's in their cells.
pub spec fn is_repainted(before: Plan, after: Plan) -> Bool {
  (after.start, after.weeks, after.assumptions) == (before.start, before.weeks, before.assumptions)
    and after.projects == before.projects
    and after.rows.size == before.rows.size
    and every at in 0..before.rows.size { differ_only_in_cells(before.rows[at], after.rows[at]) }
}

pub spec fn differ_only_in_cells(was: Row, now: Row) -> Bool {
  now.person == was.person and identical(now.practice, was.practice)
}

// How many half weeks the grid has.
pub fn Plan.halves(self) -> Int { @weeks * 2 }

pub fn Plan.painted_cells(self) -> Int { @rows.sum(row => row.cells.count(it => it.is_painted())) }

pub fn Plan.project(self, id: ProjectId) -> Project? {
  @projects.first_where(project => project.id == id)
}

pub fn Plan.unused_project_id(self) -> ProjectId {
  claim every project in @projects { project.id != result }

  unused_id(@projects.map(it => it.id))
}

pub fn Plan.unused_person_id(self) -> PersonId {
  claim every row in @rows { row.person.id != result }

  unused_id(@rows.map(it => it.person.id))
}

fn unused_id(taken: [Int]) -> Int {
  var id = taken.size + 1
  while taken.has(id) {
    invariant id + taken.count(it => it >= id) <= 2 * taken.size + 1
    decreases taken.count(it => it >= id)

    id += 1
  }

  id
}

pub fn Plan.least_used_color(self) -> Color {
  Color.all.min_by(color => @projects.count(it => it.color == color)) else panic("there are colors")
}

// Replaces the project that has this id, or else adds it.
pub fn Plan.put_project(edit self, project: Project) {
  claim identical(self, Plan { ..old self, projects: @projects })
  claim every at, was in old @projects {
    @projects.get(at) == if was.id == project.id { project } else { was }
  }

  spec is_new = every was in old @projects { was.id != project.id }
  claim if is_new {
    @projects == old @projects + [project]
  } else {
    @projects.size == old @projects.size
  }

  match @projects.find_where(it => it.id == project.id) {
    some(at) => @projects[at] = project
    none => @projects.push(project)
  }
}

pub fn Plan.remove_project(edit self, id: ProjectId) {
  claim identical(self, Plan { ..old self, projects: @projects, rows: @rows })
  claim if every was in old @projects { was.id != id } { identical(self, old self) }
  claim every at, was in old @projects {
    if was.id == id {
      @projects == (old @projects).without(at) and lose_only(id, old @rows, @rows)
    }
  }

  at = @projects.find_where(it => it.id == id) else return
  @rows = @rows.map(row => row.without(id))
  _ = @projects.remove(at)
}

// Everyone keeps their time off, and all that has to do with the other projects.
pub spec fn lose_only(project: ProjectId, before: [Row], after: [Row]) -> Bool {
  after.size == before.size and every at, was in before { loses_only(project, was, after[at]) }
}

spec fn loses_only(project: ProjectId, was: Row, now: Row) -> Bool {
  now.person == Person { ..was.person, knows: now.person.knows }
    and now.person.knows == was.person.knows.filter(id => id != project)
    and not now.practice.has(project)
    and (every id: ProjectId { id == project or now.practice_on(id) == was.practice_on(id) })
    and now.cells.size == was.cells.size
    and (every half, cell in was.cells { cell.projects.has(project) or now.cells[half] == cell })
    and every half, cell in was.cells {
      now.cells[half].is_off == cell.is_off and every id: ProjectId {
        now.cells[half].projects.has(id) == (cell.projects.has(id) and id != project)
      }
    }
}

fn Row.without(self, project: ProjectId) -> Row {
  claim loses_only(project, self, result)

  var practice = @practice
  _ = practice.swap_remove(project)
  Row {
    person: Person { ..@person, knows: @person.knows.filter(id => id != project) },
    cells: @cells.map(cell => cell.without(project)),
    practice,
  }
}

// Replaces the person who has this id and keeps their paint, or else adds a blank row.
pub fn Plan.put_person(edit self, person: Person) {
  claim identical(self, Plan { ..old self, rows: @rows })
  claim every at, was in old @rows {
    @rows.get(at) == if was.person.id == person.id { Row { ..was, person } } else { was }
  }

  spec count = old @rows.size
  spec is_new = every was in old @rows { was.person.id != person.id }
  claim @rows.size == if is_new { count + 1 } else { count }
  claim if is_new {
    @rows[count].person == person
      and @rows[count].practice.is_empty()
      and every cell in @rows[count].cells { cell.is_free() }
  }

  match @rows.find_where(row => row.person.id == person.id) {
    some(at) => @rows[at].person = person
    none => @rows.push(Row { person, cells: List.filled(@halves(), Cell()) })
  }
}

pub fn Plan.remove_person(edit self, id: PersonId) {
  claim identical(self, Plan { ..old self, rows: @rows })
  claim if every was in old @rows { was.person.id != id } { identical(self, old self) }
  claim every at, was in old @rows {
    if was.person.id == id { @rows == (old @rows).without(at) }
  }

  at = @rows.find_where(row => row.person.id == id) else return
  _ = @rows.remove(at)
}

pub fn Plan.veterans_of(self, project: ProjectId) -> List<PersonId> {
  claim every row in @rows { result.has(row.person.id) == row.person.knows.has(project) }

  @rows.filter(row => row.person.knows.has(project)).map(row => row.person.id)
}

// Says that these people know the project, and that everyone else is new to it.
pub fn Plan.set_veterans(edit self, project: ProjectId, veterans: [PersonId]) {
  claim identical(self, Plan { ..old self, rows: @rows }) and @rows.size == old @rows.size
  claim every at, was in old @rows {
    is_marked(project, veterans.has(was.person.id), was, @rows[at])
  }

  for edit row in @rows {
    is_veteran = veterans.has(row.person.id)
    if not is_veteran { row.person.knows.retain(id => id != project) }
    if is_veteran and not row.person.knows.has(project) { row.person.knows.push(project) }
  }
}

// All that changes in the row is whether its person knows this project.
spec fn is_marked(project: ProjectId, is_veteran: Bool, was: Row, now: Row) -> Bool {
  now.cells == was.cells
    and now.practice == was.practice
    and now.person == Person { ..was.person, knows: now.person.knows }
    and every id: ProjectId {
      now.person.knows.has(id) == if id == project { is_veteran } else { was.person.knows.has(id) }
    }
}

// Sets everyone's practice on one project. `minutes` has a figure for each row.
pub fn Plan.set_practice(edit self, project: ProjectId, minutes: [Minutes]) {
  require minutes.size == @rows.size and @projects.any(it => it.id == project)
  claim identical(self, Plan { ..old self, rows: @rows }) and @rows.size == old @rows.size
  claim every at, was in old @rows { has_practiced(project, minutes[at], was, @rows[at]) }

  for at, edit row in @rows { row.practice[project] = minutes[at] }
}

// All that changes in the row is its practice on this project.
spec fn has_practiced(project: ProjectId, minutes: Int, was: Row, now: Row) -> Bool {
  now.person == was.person and now.cells == was.cells and every id: ProjectId {
    now.practice_on(id) == if id == project { minutes } else { was.practice_on(id) }
  }
}

pub fn Plan.set_assumptions(edit self, assumptions: Assumptions) {
  claim identical(self, Plan { ..old self, assumptions })

  @assumptions = assumptions
}

// How many cells of paint or time off would be lost if the plan were cut to this length.
pub fn Plan.used_cells_after(self, weeks: Weeks) -> Int {
  claim (result > 0) == any row in @rows {
    any half, cell in row.cells { half >= weeks * 2 and not cell.is_free() }
  }

  @rows.sum(row => row.cells[min(weeks, @weeks) * 2..].count(cell => not cell.is_free()))
}

// Paint and time off keep their places in the grid, and any that's past the new end is dropped.
pub fn Plan.set_calendar(edit self, start: PlanDate, weeks: Weeks) {
  claim identical(self, Plan { ..old self, start, weeks, rows: @rows })
  claim @rows.size == old @rows.size
  claim every at, was in old @rows {
    differ_only_in_cells(was, @rows[at]) and every half, cell in @rows[at].cells {
      if half < was.cells.size { cell == was.cells[half] } else { cell.is_free() }
    }
  }

  @start = start
  @weeks = weeks
  @rows = @rows.map(row => row.resized(weeks * 2))
}

fn Row.resized(self, halves: Size) -> Row {
  Row { ..self, cells: List.filled_by(halves, half => @cells.get(half) else Cell()) }
}

// How many cells of paint or time off would be lost if the plan dropped its first weeks.
pub fn Plan.used_cells_before(self, weeks: Size) -> Int {
  claim (result > 0) == any row in @rows {
    any half, cell in row.cells { half < weeks * 2 and not cell.is_free() }
  }

  @rows.sum(row => row.cells[..min(weeks, @weeks) * 2].count(cell => not cell.is_free()))
}

// The first weeks leave the grid, and free ones at the end keep its length.
pub fn Plan.drop_weeks(edit self, weeks: Size, start: PlanDate) {
  claim identical(self, Plan { ..old self, start, rows: @rows }) and @rows.size == old @rows.size
  claim every at, was in old @rows {
    differ_only_in_cells(was, @rows[at]) and is_shifted(was.cells, @rows[at].cells, weeks * 2)
  }

  @start = start
  @rows = @rows.map(row => row.shifted(weeks * 2))
}

pub spec fn is_shifted(was: [Cell], now: [Cell], gone: Int) -> Bool {
  now.size == was.size and every half, cell in now {
    if was.get(gone + half) is some(later) { cell == later } else { cell.is_free() }
  }
}

fn Row.shifted(self, gone: Int) -> Row {
  Row { ..self, cells: List.filled_by(@cells.size, half => @cells.get(gone + half) else Cell()) }
}

// A brush whose project has been removed does nothing.
pub fn Plan.dab(edit self, row: Size, half: Size, dab: Dab) {
  require row < @rows.size and half < @weeks * 2

  if dab is :fill(id) | :split(id) {
    if not @projects.any(project => project.id == id) { return }
  }

  @rows[row].cells[half] = @rows[row].cells[half].dabbed(dab)
}
