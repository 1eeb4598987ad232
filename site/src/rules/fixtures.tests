// Small plans for tests, drawn as text.
import json
import time
import ./assumptions { Assumptions }
import ./calendar { PlanDate, Weeks }
import ./cell { ProjectId }
import ./estimate { Days }
import ./person { Person }
import ./plan { Plan }
import ./project { Project }
import ./work { Skill, Work }

pub fn date(text: Str) -> PlanDate { time.Date.parse(text) else panic("that isn't a date") }

pub fn days_of(design: Days, build: Days, testing: Days) -> Work {
  Work { design: design.units * 48, build: build.units * 48, test: testing.units * 48 }
}

const project_names = [
  "Alpha", "Beta", "Gamma", "Delta", "Epsilon", "Zeta", "Eta", "Theta", "Iota", "Kappa", "Lambda",
]

// It starts on Monday, March 1, 2027. The projects are Alpha, Beta and so on, with ids from 1, and
// each needs these days of design, building and testing.
pub fn plan_needing(needs: [(Days, Days, Days)], weeks: Weeks = 4) -> Plan {
  var plan = Plan(date("2027-03-01"), weeks)
  for at, (design, build, testing) in needs {
    (color, need) = (plan.least_used_color(), days_of(design, build, testing))
    plan.put_project(Project { id: at + 1, name: project_names[at], color, need })
  }

  plan
}

// `paint` has a word for each half week, as in "1 12 . off", where "12" is split between projects
// 1 and 2, and "." is free.
pub fn hire(
  edit plan: Plan,
  name: Str,
  skills: [Skill],
  paint: Str,
  knows: [ProjectId] = [1, 2, 3],
) {
  row = plan.rows.size
  plan.put_person(Person { id: plan.unused_person_id(), name, skills, knows })
  for half, word in paint.split(' ').list() {
    if word == "off" { plan.dab(row, half, :time_off) }
    for letter in word.bytes {
      if letter.to_digit(10) is some(id) { plan.dab(row, half, :split(id)) }
    }
  }
}

// The plan as it would be read from a file that gave its first person these minutes of practice.
pub fn with_practice(plan: Plan, minutes: [(ProjectId, Int)]) -> Plan? {
  (head, tail) = json.encode(plan).cut_text(`"practice":[]`)
  json.try_decode<Plan>(head + `"practice":` + json.encode(minutes) + try tail)
}

// A row's paint, as `hire` takes it.
pub fn paint_of(plan: Plan, row: Size) -> Text {
  words = plan.rows[row].cells.map(cell => {
    if cell.is_painted() { return cell.projects.map(id => "{id}").join("") }
    if cell.is_off { "off" } else { "." }
  })

  words.join(" ")
}

type SmallNeed = Int where 0 <= it <= 40
type ProjectSet = Int where 0 <= it <= 8  // A bit for each project, or 8 for time off.

// What a generated plan is made from. It's kept small, so that many of its projects finish.
pub data Sketch { needs: [[SmallNeed; 3]; 3], people: List<PersonSketch>, assumptions: Assumptions }

pub data PersonSketch { skills: List<Skill>, knows: ProjectSet, cells: [ProjectSet; 8] }

fn ids_in(set: ProjectSet) -> List<ProjectId> {
  [1, 2, 3].filter(id => ((set >> (id - 1)) & 1) == 1)
}

pub fn Sketch.plan(self) -> Plan {
  var plan = plan_needing(@needs.map(need => {
    tenths = if need.sum() == 0 { 1 } else { need[2] }
    (Days.units(need[0]), Days.units(need[1]), Days.units(tenths))
  }))

  plan.set_assumptions(@assumptions)
  for at, person in @people {
    words =
      person.cells.map(set => if set == 8 { "off" } else { ids_in(set).map(id => "{id}").join("") })
    hire(edit plan, "Person {at}", person.skills, words.join(" "), knows: ids_in(person.knows))
  }

  plan
}
