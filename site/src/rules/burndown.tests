import ./fixtures { hire, plan_needing, with_practice }

fn alpha(plan: Plan) -> Burndown { burn_down(plan, plan.projects[0]) }

fn done_each_half(burndown: Burndown) -> List<Int> {
  burndown.steps.map(step => step.before.total() - step.after.total())
}

test "the stages are done in order, and a builder who comes early waits" {
  var plan = plan_needing([(5, 5, 2.5)])
  hire(edit plan, "Dee", [:design], "1 1")
  hire(edit plan, "Bo", [:build], "1 1 1 1")
  hire(edit plan, "Tess", [:test], ". . . . . 1")
  burndown = alpha(plan)
  expect burndown.finish() == 5
  expect burndown.spans().map(it => (it.first, it.end)) == [(0, 2), (2, 4), (4, 6)]
  expect burndown.account() == Account { productive: 6000, waiting: 2400 }
}

test "any amount of building can't make up for a tenth of a day of design" {
  var plan = plan_needing([(2.6, 5, 0)])
  hire(edit plan, "Dee", [:design], "1")
  hire(edit plan, "Bo", [:build], "1 1 1 1 1 1 1 1")
  expect alpha(plan).finish() is none
  expect alpha(plan).shortfall == Work { design: 48, build: 2400, test: 0 }
}

test "a newcomer learns only while working, and forgets nothing in a gap" {
  var plan = plan_needing([(5, 99, 0)])
  hire(edit plan, "Dee", [:design], "1 1")
  hire(edit plan, "Nia", [:build], "1 1 1 1 off 1 1 1", knows: [])
  expect done_each_half(alpha(plan))[2..] == [480, 660, 0, 840, 1020, 1200]
}

test "a newcomer who is split pays both costs, and learns half as fast" {
  var plan = plan_needing([(0, 99, 0), (0, 99, 0)])
  hire(edit plan, "Nia", [:build], "12 12 1", knows: [])
  expect done_each_half(alpha(plan))[..3] == [192, 228, 660]
}

test "a newcomer takes up from the practice that they've carried on that project" {
  var plan = plan_needing([(0, 99, 0), (0, 99, 0)])
  hire(edit plan, "Nia", [:build], "1 1 1", knows: [])
  practiced = with_practice(plan, [(2, 600), (1, 2400)]) else panic("it's a valid plan")
  expect done_each_half(alpha(practiced))[..3] == [840, 1020, 1200]
}

test "with nobody in the squad, the shortfall is all of the work" {
  burndown = alpha(plan_needing([(1, 2, 3)]))
  expect burndown.finish() is none
  expect burndown.shortfall == Work { design: 480, build: 960, test: 1440 }
}
