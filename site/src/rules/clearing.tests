import ./carry { carried_to }
import ./fixtures { Sketch, date, days_of, hire, paint_of, plan_needing }

fn launch(edit plan: Plan, id: ProjectId, day: Str) {
  project = plan.project(id) else panic("the plan has that project")
  plan.put_project(project.needing(days_of(0, 0, 0), date(day)))
}

fn ids(projects: [Project]) -> List<ProjectId> { projects.map(it => it.id) }

test "a launch is old from 14 days before the Monday, whichever day of that week is chosen" {
  (day, is_listed) =
    each(("2000-01-07", true), ("2027-02-22", true), ("2027-02-23", false), ("2999-12-27", false))
  var plan = plan_needing([(0, 1, 0)])
  launch(edit plan, 1, day)
  carried = carried_to(plan, date(each("2027-03-08", "2027-03-14")))
  expect launches_to_clear(plan, carried).size == if is_listed { 1 } else { 0 }
}

test "only a listed launch that's ticked goes, and not one that launches in this carry" {
  var plan = plan_needing([(0, 1, 0), (0, 1, 0), (0, 1, 0)])
  hire(edit plan, "Bo", [:build], "2")
  launch(edit plan, 1, "2027-02-26")
  launch(edit plan, 3, "2027-01-08")
  var carried = carried_to(plan, date("2027-06-07"))
  expect ids(launches_to_clear(plan, carried)) == [1, 3]
  var by_hand = copy carried
  by_hand.remove_project(3)
  clear_launches(edit carried, plan, [2, 3, 4])
  expect carried == by_hand and ids(carried.projects) == [1, 2]
}

test "an old launch is kept just while it's painted in a week that stays" {
  (paint, is_kept) = each(("1 12", false), (". . 1", true), (". . . . . . . 12", true))
  var plan = plan_needing([(0, 1, 0), (0, 9, 0)])
  hire(edit plan, "Dee", [:design], "")
  hire(edit plan, "Bo", [:build], paint)
  launch(edit plan, 1, "2027-02-19")
  var carried = carried_to(plan, date("2027-03-08"))
  expect launches_still_painted(plan, carried).size == if is_kept { 1 } else { 0 }
  painted = paint_of(carried, 1)
  clear_launches(edit carried, plan, [1])
  expect (carried.project(1) is not none) == is_kept and paint_of(carried, 1) == painted
}

type WeeksOn = Int where 1 <= it <= 5

test "clearing moves no other finish or shortfall, and no minute of any cell" (
  sketch: Sketch,
  weeks: WeeksOn,
  has_launched: [Bool; 3],
) {
  var plan = sketch.plan()
  for at, is_launched in has_launched {
    if is_launched { launch(edit plan, at + 1, "2027-02-19") }
  }

  var carried = carried_to(plan, plan.start.plus_days(weeks * 7) else panic("that's a date"))
  was = predict(carried)
  clear_launches(edit carried, plan, [1, 2, 3])
  now = predict(carried)
  expect now.cells == was.cells
  for at, outlook in was.outlooks { expect now.outlooks.has(outlook) or has_launched[at] }
}
