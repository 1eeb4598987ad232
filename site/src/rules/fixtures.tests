// Small plans for tests, drawn as text.
import time
import ./cell { ProjectId }
import ./plan { Days, Person, Plan, PlanDate, Project }
import ./work { Skill }

pub fn date(text: Str) -> PlanDate { time.Date.parse(text) else panic("that isn't a date") }

// Four weeks from Monday, March 1, 2027. The projects are Alpha, Beta and Gamma, whose ids are 1
// to 3, and each needs these days of design, building and testing.
pub fn plan_needing(needs: [(Days, Days, Days)]) -> Plan {
  names = ["Alpha", "Beta", "Gamma"]
  var plan = Plan(date("2027-03-01"), 4)
  for at, (design_days, build_days, test_days) in needs {
    plan.put_project(Project {
      id: at + 1,
      name: names[at],
      color: plan.least_used_color(),
      design_days,
      build_days,
      test_days,
    })
  }

  plan
}

// `paint` has a word for each half week, as in "1 12 . off", where "12" is split between projects
// 1 and 2, and "." is free.
pub fn hire(
  edit plan: Plan,
  name: Str,
  skills: [Skill],
  paint: Str,
  knows: [ProjectId] = [1, 2, 3],
) {
  row = plan.rows.size
  plan.put_person(Person { id: plan.unused_person_id(), name, skills, knows })
  for half, word in paint.split(' ').list() {
    if word == "off" { plan.dab(row, half, :time_off) }
    for letter in word.bytes {
      if letter.to_digit(10) is some(id) { plan.dab(row, half, :split(id)) }
    }
  }
}

// A row's paint, as `hire` takes it.
pub fn paint_of(plan: Plan, row: Size) -> Text {
  words = plan.rows[row].cells.map(cell => {
    if cell.is_painted() { return cell.projects.map(id => "{id}").join("") }
    if cell.is_off { "off" } else { "." }
  })

  words.join(" ")
}
