import ./assumptions { Assumptions }
import ./estimate { Days }
import ./fixtures { Sketch, hire, plan_needing }

fn holdup_of(plan: Plan) -> Holdup {
  project = plan.projects[0]
  find_holdup(plan, project, burn_down(plan, project))
}

test "a project that falls short is held up where it stalls, not where most work is left" {
  var plan = plan_needing([(2.5, 5, 50)])
  hire(edit plan, "Sam", [:design, :build], "1 1")
  expect holdup_of(plan)
    == Holdup { skill: :build, reason: :unfinished, prospect: :falls_short(50 * 480) }
}

// One more builder would do 1,200 minutes. One more designer would let Nia do 1,182 at the slower
// pace, and 1,203 at the faster, which shows as the same shortfall as the builder's.
test "skills are compared by the exact minutes that they'd leave undone" {
  (starting_pace, skill, done) = each((42, Skill.build, 1200), (43, Skill.design, 1203))
  var plan = plan_needing([(17.5, 10, 0)])
  plan.set_assumptions(Assumptions { starting_pace })
  hire(edit plan, "Dee", [:design], "1 1 1 1 1 1 1")
  hire(edit plan, "Nia", [:build], ". . . . 1 1", knows: [])
  expect holdup_of(plan)
    == Holdup { skill, reason: :unfinished, prospect: :falls_short(4800 - done) }
}

test "of two skills that would leave the same shortfall, the later is blamed" {
  var plan = plan_needing([(17.5, 10, 0)])
  hire(edit plan, "Dee", [:design], "1 1 1 1 1 1 1")
  hire(edit plan, "Bo", [:build], ". . . . 1")
  expect burn_down_with_help(plan, plan.projects[0], :design).shortfall.total() == 3600
  expect holdup_of(plan)
    == Holdup { skill: :build, reason: :unfinished, prospect: :falls_short(3600) }
}

// Another designer would cut Nia's practice, and so slow her testing.
test "help that would leave more undone isn't mistaken for the best" {
  var plan = plan_needing([(6.2, 2.5, 2.6)])
  hire(edit plan, "Nia", [:design, :test], "1 1 1 1 . . . 1", knows: [])
  hire(edit plan, "Bo", [:build], ". . . . . . 1")
  expect Skill.all.map(it => burn_down_with_help(plan, plan.projects[0], it).shortfall.total())
    == [408, 48, 0]
  expect holdup_of(plan) == Holdup { skill: :test, reason: :unfinished, prospect: :finishes(7) }
}

fn after_hiring(take plan: Plan, skill: Skill) -> Burndown {
  hire(edit plan, "Extra", [skill], List.filled(plan.halves(), "1").join(" "))
  burn_down(plan, plan.projects[0])
}

test "a hire in the blamed skill does as promised, and no other does more" (sketch: Sketch) {
  var plan = sketch.plan()
  plan.set_calendar(copy plan.start, each(1, 2, 4))
  shortfall = burn_down(plan, plan.projects[0]).shortfall
  if shortfall.total() == 0 { return }
  holdup = holdup_of(plan)
  hired = after_hiring(plan, holdup.skill)
  promised = match holdup.prospect {
    none => shortfall.total()
    some(:falls_short(left)) => left
    some(:finishes(_)) => 0
  }

  expect hired.shortfall.total() == promised
  if holdup.prospect is some(:finishes(half)) { expect hired.finish() == half }
  expect Skill.all.all(other => after_hiring(plan, other).shortfall.total() >= promised)
}

test "when testing never opens, the blame goes to the earlier stage that's worth hurrying" {
  (design_days, build_days, designing, building, skill) = each(
    (Days.units(175), Days.units(25), "1 1 1 1 1 1 1", "1 1 1 1 1 1 1 1", Skill.design),
    (Days.units(125), Days.units(25), "1 1 1 1 1", ". . . . . . . 1", Skill.build),
  )
  var plan = plan_needing([(design_days, build_days, 2.5)])
  hire(edit plan, "Dee", [:design], designing)
  hire(edit plan, "Bo", [:build], building)
  expect holdup_of(plan) == Holdup { skill, reason: :crowds_out(:test) }
}

test "a long build holds up the launch when the tester is already waiting" {
  var plan = plan_needing([(0, 10, 2.5)])
  hire(edit plan, "Bo", [:build], "1 1 1 1")
  hire(edit plan, "Tess", [:test], "1 1 1 1 1")
  expect holdup_of(plan) == Holdup { skill: :build, reason: :understaffed(2) }
}

test "a long build isn't blamed when the tester couldn't start any sooner" {
  var plan = plan_needing([(0, 10, 2.5)])
  hire(edit plan, "Bo", [:build], "1 1 1 1")
  hire(edit plan, "Tess", [:test], ". . . . . 1")
  expect holdup_of(plan) == Holdup { skill: :test, reason: :understaffed(1) }
}

test "if nobody more would help, the longest stage is blamed, or the earlier of two that tie" {
  var plan = plan_needing([(5, 5, 2.5)])
  hire(edit plan, "Dee", [:design], "1 1")
  hire(edit plan, "Bo", [:build], ". . 1 1")
  hire(edit plan, "Tess", [:test], ". . . . 1")
  expect holdup_of(plan) == Holdup { skill: :design, reason: :longest }
}

// With help, Nia would design for two half weeks and not four, and be too slow to finish testing.
test "help that would cost a newcomer their practice, and so the launch, saves nothing" {
  var plan = plan_needing([(6.2, 2.5, 2.5)])
  hire(edit plan, "Nia", [:design, :test], "1 1 1 1 . . . 1", knows: [])
  hire(edit plan, "Bo", [:build], ". . . . . . 1")
  expect burn_down_with_help(plan, plan.projects[0], :design).finish() is none
  expect holdup_of(plan) == Holdup { skill: :design, reason: :longest }
}
