import ./ending { Ending }
import ./fixtures { Sketch, date, days_of, hire, paint_of, plan_needing }
import ./sample { sample_plan }

type Hop = Int where 7 <= it <= 41  // Days from a plan's first Monday.

fn later(plan: Plan, days: Int) -> PlanDate {
  plan.start.monday().plus_days(days) else panic("that's a date")
}

fn endings(plan: Plan) -> List<Ending> { predict(plan).outlooks.map(it => it.ending) }

// `gone` half weeks have left the grid since `before`.
fn expect_same_forecast(before: Plan, after: Plan, gone: Int) {
  expect endings(after) == endings(before).map(ending => match ending {
    :finishes(_, day) if day < after.start => Ending.launched(day)
    :finishes(half, day) => Ending.finishes(half - gone, day)
    else => ending
  })

  (was, now) = (predict(before).cells, predict(after).cells)
  for at, row in after.rows {
    for half, cell in row.cells {
      if gone + half >= before.halves() {
        expect cell.is_free()
        continue
      }

      expect cell == before.rows[at].cells[gone + half]
      expect now[at][half].map(it => it.account) == was[at][gone + half].map(it => it.account)
    }
  }
}

test "carries that are saved as shown move no date, shortfall or minute" (
  sketch: Sketch,
  hops: [Hop; 3],
) {
  first = sketch.plan()
  var plan = copy first, gone = 0
  for days in hops {
    plan = carried_to(plan, later(plan, days))
    expect plan.projects.map(it => it.remembered?.finish) == endings(first).map(it => it.date())
    for project in copy plan.projects { correct(edit plan, project.id, estimate_of(project.need)) }
    gone += days / 7 * 2
    expect_same_forecast(first, plan, gone)
  }
}

// Generated projects are so small that few are still under way at a carry.
test "carrying the sample moves no date, shortfall or minute, a week at a time or all at once" {
  first = sample_plan(date("2027-03-03"))
  var plan = copy first
  for week in 1..=13 {
    plan = carried_to(plan, later(plan, 7))
    expect_same_forecast(first, plan, week * 2)
    expect_same_forecast(first, carried_to(first, later(first, week * 7 + 6)), week * 2)
  }
}

test "correcting one project changes no other, and nobody's practice" (
  sketch: Sketch,
  entered: Estimate,
) {
  carried = carried_to(sketch.plan(), date("2027-03-08"))
  var plan = copy carried
  correct(edit plan, 1, entered)
  expect endings(plan)[1..] == endings(carried)[1..] and plan.rows == carried.rows
}

test "practice is the time worked, whoever knows the project and however long learning takes" {
  var plan = plan_needing([(2.5, 99, 0), (0, 99, 0)], weeks: 5)
  hire(edit plan, "Dee", [:design], "1 1")
  hire(edit plan, "Nia", [:build], "1 12 1 1 1 1 off 1 1", knows: [])
  carried = carried_to(plan, date("2027-03-29"))
  expect carried.rows.map(row => (row.practice_on(1), row.practice_on(2)))
    == [(1200, 0), (6600, 600)]
  expect carried.rows[1].person.knows.is_empty()
  expect paint_of(carried, 1) == "1 . . . . . . . . ."
}

test "a project launches on its forecast finish if that has gone, or else on the last Friday" {
  var plan = plan_needing([(0, 2.5, 0), (0, 7.5, 0), (0, 99, 0)])
  hire(edit plan, "Bo", [:build], "1 2 2 2")
  plan = carried_to(plan, date("2027-03-14"))
  for id in 1..=3 {
    correct(edit plan, id, Estimate { design: 0, build: 0, test: 0 })
  }

  launches = ["2027-03-03", "2027-03-05", "2027-03-05"].map(it => Ending.launched(date(it)))
  expect endings(plan) == launches
  expect endings(carried_to(plan, date("2999-12-31"))) == launches
  plan.set_calendar(date("2027-01-04"), 52)
  expect endings(plan) == launches
}

test "a project that the forecast finished stays open if it's given more work" {
  var plan = plan_needing([(0, 2.5, 0)])
  hire(edit plan, "Bo", [:build], "1")
  plan = carried_to(plan, date("2027-03-08"))
  correct(edit plan, 1, Estimate { design: 0.1, build: 0, test: 0 })
  expect endings(plan) == [:falls_short(days_of(0.1, 0, 0))]
}
