import ./fixtures { Sketch, hire, plan_needing }
import ./work { Skill }

// A slow, plain version that shares no arithmetic with the rules. It returns the finish, and the
// minutes that are left in each stage.
fn model(plan: Plan, project: Project) -> (Int?, List<Int>) {
  costs = plan.assumptions
  var left = [project.design_days, project.build_days, project.test_days].map(it => it.units * 48)
  var worked = List.filled(plan.rows.size, 0)
  for half in 0..plan.weeks * 2 {
    stage = left.find_where(it => it > 0) else panic("it would have returned")
    for at, row in plan.rows {
      ids = row.cells[half].projects
      if not ids.has(project.id) or not row.person.skills.has(Skill.all[stage]) { continue }
      var minutes = 12 * (100 - costs.switching_cost * (ids.size - 1)) / ids.size
      ramp = costs.learning_weeks * 2400
      if worked[at] < ramp and not row.person.knows.has(project.id) {
        pace = costs.starting_pace * (ramp - worked[at]) + 100 * worked[at]
        minutes = minutes * pace / (100 * ramp)
      }

      worked[at] += 1200 / ids.size
      left[stage] = max(0, left[stage] - minutes)
    }

    if left.sum() == 0 { return (half, left) }
  }

  (none, left)
}

test "finishes and shortfalls match a plain model" (sketch: Sketch) {
  plan = sketch.plan()
  for outlook in predict(plan).outlooks {
    (finish, left) = model(plan, outlook.project)
    expect outlook.finish == finish
    expect Skill.all.map(stage => outlook.burndown.shortfall.at(stage)) == left
  }
}

test "the totals by project and by person agree, and cover all the paint" (sketch: Sketch) {
  plan = sketch.plan()
  forecast = predict(plan)
  by_person = account.sum(List.filled_by(plan.rows.size, row => forecast.row_account(row)))
  expect forecast.account() == by_person
  expect by_person.total() == 1200 * plan.rows.sum(row => row.cells.count(it => it.is_painted()))
}

test "the order of the people changes no date, holdup or total" (sketch: Sketch) {
  forward = predict(sketch.plan()).outlooks
  backward = predict(Sketch { ..sketch, people: sketch.people.reversed() }.plan()).outlooks
  for at, outlook in forward {
    expect outlook.finish == backward[at].finish and outlook.holdup == backward[at].holdup
    expect outlook.burndown.account() == backward[at].burndown.account()
  }
}

test "half of a cell can wait while the other half works" {
  var plan = plan_needing([(5, 5, 0), (0, 5, 0)])
  hire(edit plan, "Bo", [:build], "12")
  accounts = predict(plan).cells[0][0].map(it => it.account)
  expect accounts == [Account { waiting: 600 }, Account { productive: 480, switching: 120 }]
}
