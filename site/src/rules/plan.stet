// Everything that the product lead has entered. The forecast is worked out from this alone.
import json { Json }
import time
import ./assumptions { Assumptions }
import ./cell { Cell, Dab, ProjectId }
import ./work { Skill, Work, minutes_a_day }

pub type PersonId = Int
pub type Weeks = Int where 1 <= it <= 52, "Plan for 1 to 52 weeks."
pub type Days = Decimal(1) where 0 <= it <= 9999, "Enter 0 to 9999 days."
pub type PlanDate = time.Date where 2000 <= it.year <= 2999, "Choose a year from 2000 to 2999."

pub type Color = blue | orange | green | violet | pink | teal | gold | brown | slate
pub Color is Json

pub data Project is Json {
  key id: ProjectId,
  name: Text,
  color: Color,
  design_days: Days,
  build_days: Days,
  test_days: Days,
  target: PlanDate? = none,
} where design_days > 0 or build_days > 0 or test_days > 0

pub fn Project.need(self) -> Work {
  claim result.design > 0 or result.build > 0 or result.test > 0

  minutes_a_tenth = minutes_a_day / 10
  Work {
    design: @design_days.units * minutes_a_tenth,
    build: @build_days.units * minutes_a_tenth,
    test: @test_days.units * minutes_a_tenth,
  }
}

// A person is a newcomer to every project that isn't in `knows`.
pub data Person is Json {
  key id: PersonId,
  name: Text,
  skills: List<Skill>,
  knows: List<ProjectId> = [],
}

pub data Row is Json { person: Person, cells: List<Cell> }

pub type Plan {
  pub readonly start: PlanDate,  // The plan begins on the Monday of this date's week.
  pub readonly weeks: Weeks,
  pub readonly assumptions: Assumptions,
  pub readonly projects: List<Project>,
  pub readonly rows: List<Row>,
}
  claim every row in @rows { row.cells.size == @weeks * 2 }
  // All paint belongs to one of the projects, so the forecast can't overlook any.
  // allow(slow-guard): A squad has a handful of projects.
  claim every row in @rows {
    every cell in row.cells {
      every id in cell.projects {
        any project in @projects { project.id == id }
      }
    }
  }
  // allow(slow-guard): As above.
  claim every b in 0..@projects.size {
    every a in 0..b { @projects[a].id != @projects[b].id }
  }
  // allow(slow-guard): A squad has a few dozen people at most.
  claim every b in 0..@rows.size {
    every a in 0..b { @rows[a].person.id != @rows[b].person.id }
  }

pub Plan is Json

pub fn Plan.new(start: PlanDate, weeks: Weeks) -> Plan {
  Plan { start, weeks, assumptions: Assumptions {}, projects: [], rows: [] }
}

// How many half weeks the grid has.
pub fn Plan.halves(self) -> Int { @weeks * 2 }

pub fn Plan.painted_cells(self) -> Int { @rows.sum(row => row.cells.count(it => it.is_painted())) }

pub fn Plan.project(self, id: ProjectId) -> Project? {
  @projects.first_where(project => project.id == id)
}

pub fn Plan.unused_project_id(self) -> ProjectId { unused_id(@projects.map(it => it.id)) }

pub fn Plan.unused_person_id(self) -> PersonId { unused_id(@rows.map(it => it.person.id)) }

fn unused_id(taken: [Int]) -> Int {
  var id = taken.size + 1
  while taken.has(id) { id += 1 }
  id
}

pub fn Plan.least_used_color(self) -> Color {
  Color.all.min_by(color => @projects.count(it => it.color == color)) else panic("there are colors")
}

// Replaces the project that has this id, or else adds it.
pub fn Plan.put_project(edit self, project: Project) {
  match @projects.find_where(it => it.id == project.id) {
    some(at) => @projects[at] = project
    none => @projects.push(project)
  }
}

pub fn Plan.remove_project(edit self, id: ProjectId) {
  at = @projects.find_where(it => it.id == id) else return
  @rows = @rows.map(row => row.without(id))
  _ = @projects.remove(at)
}

fn Row.without(self, project: ProjectId) -> Row {
  Row {
    person: Person { ..@person, knows: @person.knows.filter(id => id != project) },
    cells: @cells.map(cell => cell.without(project)),
  }
}

// Replaces the person who has this id and keeps their paint, or else adds a blank row.
pub fn Plan.put_person(edit self, person: Person) {
  match @rows.find_where(row => row.person.id == person.id) {
    some(at) => @rows[at].person = person
    none => @rows.push(Row { person, cells: List.filled(@halves(), Cell()) })
  }
}

pub fn Plan.remove_person(edit self, id: PersonId) {
  at = @rows.find_where(row => row.person.id == id) else return
  _ = @rows.remove(at)
}

pub fn Plan.veterans_of(self, project: ProjectId) -> List<PersonId> {
  @rows.filter(row => row.person.knows.has(project)).map(row => row.person.id)
}

// Says that these people know the project, and that everyone else is new to it.
pub fn Plan.set_veterans(edit self, project: ProjectId, veterans: [PersonId]) {
  for edit row in @rows {
    is_veteran = veterans.has(row.person.id)
    if not is_veteran { row.person.knows.retain(id => id != project) }
    if is_veteran and not row.person.knows.has(project) { row.person.knows.push(project) }
  }
}

pub fn Plan.set_assumptions(edit self, assumptions: Assumptions) { @assumptions = assumptions }

// The paint keeps its place in the grid, and any that's past the new end is dropped.
pub fn Plan.set_calendar(edit self, start: PlanDate, weeks: Weeks) {
  @start = start
  @weeks = weeks
  @rows = @rows.map(row => row.resized(weeks * 2))
}

fn Row.resized(self, halves: Size) -> Row {
  Row { ..self, cells: List.filled_by(halves, half => @cells.get(half) else Cell()) }
}

// A brush whose project has been removed does nothing.
pub fn Plan.dab(edit self, row: Size, half: Size, dab: Dab) {
  require row < @rows.size and half < @weeks * 2

  if dab is :fill(id) | :split(id) {
    if not @projects.any(project => project.id == id) { return }
  }

  @rows[row].cells[half] = @rows[row].cells[half].dabbed(dab)
}
