import ./fixtures { hire, plan_needing }
import ./plan { Days }

fn holdup_of(plan: Plan) -> Holdup {
  project = plan.projects[0]
  find_holdup(plan, project, burn_down(project, plan.rows, plan.halves(), plan.assumptions))
}

test "a project that falls short is held up where it stalls, not where most work is left" {
  var plan = plan_needing([(2.5, 5, 50)])
  hire(edit plan, "Sam", [:design, :build], "1 1")
  expect holdup_of(plan) == Holdup { skill: :build, reason: :unfinished }
}

test "when testing never opens, the blame goes to the earlier stage that's worth hurrying" {
  (design_days, build_days, designing, building, skill) = each(
    (Days.units(175), Days.units(25), "1 1 1 1 1 1 1", "1 1 1 1 1 1 1 1", Skill.design),
    (Days.units(125), Days.units(25), "1 1 1 1 1", ". . . . . . . 1", Skill.build),
  )
  var plan = plan_needing([(design_days, build_days, 2.5)])
  hire(edit plan, "Dee", [:design], designing)
  hire(edit plan, "Bo", [:build], building)
  expect holdup_of(plan) == Holdup { skill, reason: :crowds_out(:test) }
}

test "a long build holds up the launch when the tester is already waiting" {
  var plan = plan_needing([(0, 10, 2.5)])
  hire(edit plan, "Bo", [:build], "1 1 1 1")
  hire(edit plan, "Tess", [:test], "1 1 1 1 1")
  expect holdup_of(plan) == Holdup { skill: :build, reason: :understaffed(2) }
}

test "the same build doesn't when the tester couldn't start any sooner" {
  var plan = plan_needing([(0, 10, 2.5)])
  hire(edit plan, "Bo", [:build], "1 1 1 1")
  hire(edit plan, "Tess", [:test], ". . . . . 1")
  expect holdup_of(plan) == Holdup { skill: :test, reason: :understaffed(1) }
}

test "if nobody more would help, it's the longest stage, and the earlier of two that tie" {
  var plan = plan_needing([(5, 5, 2.5)])
  hire(edit plan, "Dee", [:design], "1 1")
  hire(edit plan, "Bo", [:build], ". . 1 1")
  hire(edit plan, "Tess", [:test], ". . . . 1")
  expect holdup_of(plan) == Holdup { skill: :design, reason: :longest }
}

// With help, Nia would design for two half weeks and not four, and be too slow to finish testing.
test "help that would cost a newcomer their practice, and so the launch, saves nothing" {
  var plan = plan_needing([(6.2, 2.5, 2.5)])
  hire(edit plan, "Nia", [:design, :test], "1 1 1 1 . . . 1", knows: [])
  hire(edit plan, "Bo", [:build], ". . . . . . 1")
  expect finish_with_help(plan, plan.projects[0], :design) is none
  expect holdup_of(plan) == Holdup { skill: :design, reason: :longest }
}
