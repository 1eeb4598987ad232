import ./assumptions { Assumptions }
import ./calendar { Weeks }
import ./carry { carried_to, correct }
import ./estimate { Estimate }
import ./fixtures { Sketch, date, hire, plan_needing }
import ./sample { sample_plan }
import ./work { Skill }

// `left` has the minutes that are left in each stage, and `spent` goes by half week and then by
// row.
data Run { finish: Int?, left: List<Int>, spent: List<List<Account>>, stage_lengths: List<Int> }

// A slow, plain version that shares no arithmetic with the rules. `helped` is a stage that gets
// another whole cell in every half week.
fn model(plan: Plan, project: Project, helped: Int? = none) -> Run {
  costs = plan.assumptions
  var left = Skill.all.map(stage => project.need.at(stage))
  var worked: List<Int> = plan.rows.map(row => Int(row.practice.get(project.id) else 0))
  var stage_lengths = List.filled(3, 0)
  var spent = List.filled(plan.weeks * 2, List.filled(plan.rows.size, Account {}))
  var finish: Int? = none
  for half in 0..plan.weeks * 2 {
    to_do = [0, 1, 2].filter(it => left[it] > 0)
    for at, row in plan.rows {
      ids = row.cells[half].projects
      if not ids.has(project.id) { continue }
      share = 1200 / ids.size
      can_do = to_do.filter(it => row.person.skills.has(Skill.all[it]))
      spent[half][at] = if to_do.is_empty() {
        Account { spare: share }
      } else if can_do.is_empty() {
        Account { unskilled: share }
      } else if can_do[0] != to_do[0] {
        Account { waiting: share }
      } else {
        focused = 12 * (100 - costs.switching_cost * (ids.size - 1)) / ids.size
        var minutes = focused
        ramp = costs.learning_weeks * 2400
        if worked[at] < ramp and not row.person.knows.has(project.id) {
          pace = costs.starting_pace * (ramp - worked[at]) + 100 * worked[at]
          minutes = minutes * pace / (100 * ramp)
        }

        productive = min(minutes, left[to_do[0]])
        worked[at] += share
        left[to_do[0]] -= productive
        Account {
          productive,
          switching: share - focused,
          learning: focused - minutes,
          spare: minutes - productive,
        }
      }
    }

    stage = to_do.first() else continue
    stage_lengths[stage] += 1
    if helped == stage { left[stage] = max(0, left[stage] - 1200) }
    if left.sum() == 0 { finish = half }
  }

  Run { finish, left, spent, stage_lengths }
}

fn model_holdup(plan: Plan, project: Project) -> Holdup? {
  if project.need.total() == 0 { return none }
  var holdup = model_plain_holdup(plan, project)
  shortfall = model(plan, project).left.sum()
  var least = shortfall, soonest = 999
  for stage in [2, 1, 0] {
    run = model(plan, project, helped: stage)
    (left, finish) = (run.left.sum(), run.finish else 999)
    if left < least or (shortfall > 0 and finish < soonest) {
      (least, soonest) = (left, finish)
      holdup.skill = Skill.all[stage]
      holdup.prospect = if left == 0 { :finishes(finish) } else { :falls_short(left) }
    }
  }

  holdup
}

// The holdup where there's no shortfall, or none that one more person would cut.
fn model_plain_holdup(plan: Plan, project: Project) -> Holdup {
  run = model(plan, project)
  finish = run.finish else {
    stage = run.left.find_where(it => it > 0) else panic("it would have finished")
    if run.stage_lengths[stage] > 0 {
      return Holdup { skill: Skill.all[stage], reason: :unfinished }
    }

    need = Work { ..project.need, build: if stage > 1 { project.need.build } else { 0 }, test: 0 }
    earlier = model_plain_holdup(plan, Project { ..project, need })
    return Holdup { skill: earlier.skill, reason: :crowds_out(Skill.all[stage]) }
  }

  var best = 0, most_saved = 0, longest = 0
  for stage, length in run.stage_lengths {
    saved = max(0, finish - (model(plan, project, helped: stage).finish else finish))
    if saved > most_saved or (saved == most_saved and length > longest) {
      (best, most_saved, longest) = (stage, saved, length)
    }
  }

  Holdup {
    skill: Skill.all[best],
    reason: if most_saved > 0 { :understaffed(most_saved) } else { :longest },
  }
}

fn compare_with_model(plan: Plan) {
  forecast = predict(plan)
  expect forecast.outlooks.map(it => it.project) == plan.projects
  for outlook in forecast.outlooks {
    run = model(plan, outlook.project)
    expect outlook.ending.half() == run.finish
    expect Skill.all.map(stage => outlook.burndown.shortfall.at(stage)) == run.left
    expect outlook.holdup == model_holdup(plan, outlook.project)
    for half, accounts in run.spent {
      for row, spent in accounts {
        share = forecast.cells[row][half].first_where(it => it.project == outlook.project)
        expect (share?.account else Account {}) == spent
      }
    }
  }
}

test "finishes, shortfalls, holdups and each cell's minutes match a plain model" (sketch: Sketch) {
  compare_with_model(sketch.plan())
}

test "the forecast matches the plain model when the plan ends partway through" (sketch: Sketch) {
  var plan = sketch.plan()
  weeks: Weeks = each(1, 2)
  plan.set_calendar(copy plan.start, weeks)
  compare_with_model(plan)
}

test "the forecast matches the plain model with carried practice and launches" (sketch: Sketch) {
  var plan = carried_to(sketch.plan(), date("2027-03-08"))
  correct(edit plan, 1, Estimate { design: 0.5, build: 3, test: 0.1 })
  plan.set_veterans(1, [])
  compare_with_model(plan)
}

// Generated projects are so small that their stages seldom last long.
test "the sample's forecast matches the plain model, at the ends of every assumption's range" {
  var plan = sample_plan(date("2027-03-01"))
  plan.set_assumptions(Assumptions {
    switching_cost: each(0, 20, 40),
    starting_pace: each(10, 40, 100),
    learning_weeks: each(0, 2, 8),
  })

  compare_with_model(plan)
  compare_with_model(carried_to(plan, date("2027-04-12")))
}

test "the totals by project and by person agree, and cover all the paint" (sketch: Sketch) {
  plan = sketch.plan()
  forecast = predict(plan)
  by_person = account.sum(List.filled_by(plan.rows.size, row => forecast.row_account(row)))
  expect forecast.account() == by_person
  expect by_person.total() == 1200 * plan.rows.sum(row => row.cells.count(it => it.is_painted()))
}

test "the order of the people changes no date, holdup or total" (sketch: Sketch) {
  forward = predict(sketch.plan()).outlooks
  backward = predict(Sketch { ..sketch, people: sketch.people.reversed() }.plan()).outlooks
  for at, outlook in forward {
    expect outlook.ending == backward[at].ending and outlook.holdup == backward[at].holdup
    expect outlook.burndown.account() == backward[at].burndown.account()
  }
}

test "half of a cell can wait while the other half works" {
  var plan = plan_needing([(5, 5, 0), (0, 5, 0)])
  hire(edit plan, "Bo", [:build], "12")
  accounts = predict(plan).cells[0][0].map(it => it.account)
  expect accounts == [Account { waiting: 600 }, Account { productive: 480, switching: 120 }]
}
