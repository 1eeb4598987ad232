import ./assumptions
import ./fixtures { Sketch, hire, paint_of, plan_needing, with_practice }

test "filling goes stage by stage, round other work, and prefers people who know the project" {
  var plan = plan_needing([(5, 2.5, 2.5), (0, 9, 0)])
  hire(edit plan, "Dee", [:design], ". off")
  hire(edit plan, "Nia", [:build], "", knows: [])
  hire(edit plan, "Bo", [:build, :test], ". . . . 2")
  fill_shortfall(edit plan, 1)
  expect [0, 1, 2].map(row => paint_of(plan, row))
    == ["1 off 1 . . . . .", ". . . . . . . .", ". . . 1 2 1 . ."]
}

// Nia has two cells, which count as 2,400 minutes even though one is split.
test "filling weighs carried practice against cells, to the minute, and a tie goes to the top" {
  (practice, cells, is_ann_chosen) = each(
    (2399, "", false),
    (2400, "", true),
    (1199, ". . . . . . . 1", false),
    (1200, ". . . . . . . 1", true),
  )
  var plan = plan_needing([(0, 99, 0), (0, 99, 0)])
  hire(edit plan, "Ann", [:build], cells, knows: each([], [1]))
  hire(edit plan, "Nia", [:build], ". . . . . . 12 1", knows: copy plan.rows[0].person.knows)
  plan = with_practice(plan, [(1, practice), (2, 9999)]) else panic("it's a valid plan")
  expect best_free_row(plan, 1, :build, 0) == if is_ann_chosen { 0 } else { 1 }
}

test "no amount of practice comes before knowing the project" {
  var plan = plan_needing([(0, 2.5, 0)])
  hire(edit plan, "Nia", [:build], "", knows: [])
  hire(edit plan, "Bo", [:build], "")
  plan = with_practice(plan, [(1, 1_000_000_000_000)]) else panic("it's a valid plan")
  fill_shortfall(edit plan, 1)
  expect [0, 1].map(row => paint_of(plan, row)) == [". . . . . . . .", "1 . . . . . . ."]
}

// A plain model of Fill the gap, for plans in which nobody has carried practice. It paints the
// earliest opening first, and prefers someone who knows the project, then whoever has the most
// cells of it, and then the upper row.
fn filled_without_practice(take plan: Plan, project: Project) -> Plan {
  loop {
    burndown = burn_down(plan, project)
    stage = burndown.shortfall.open_stage() else return plan
    var openings = List<(Size, Size)>()
    for half, step in burndown.steps {
      for at, row in plan.rows {
        is_able = step.before.open_stage() == stage and row.person.skills.has(stage)
        if is_able and row.cells[half].is_free() { openings.push((at, half)) }
      }
    }

    (row, half) = openings.min_by(((at, when)) => {
      cells = plan.rows[at].cells.count(cell => cell.projects.has(project.id))
      (when, not plan.rows[at].person.knows.has(project.id), -cells, at)
    }) else return plan

    plan.dab(row, half, :fill(project.id))
  }
}

test "with no carried practice, filling paints just what a plain model does" (sketch: Sketch) {
  before = sketch.plan()
  for project in before.projects {
    var after = copy before
    fill_shortfall(edit after, project.id)
    expect after == filled_without_practice(before, project)
  }
}

test "filling uses only free cells, and harms no project" (sketch: Sketch) {
  before = sketch.plan()
  var after = copy before
  fill_shortfall(edit after, 1)
  for at, row in before.rows {
    for half, cell in row.cells { expect cell.is_free() or after.rows[at].cells[half] == cell }
  }

  (was, now) = (predict(before).outlooks, predict(after).outlooks)
  expect now[1..] == was[1..]
  expect after == before or now[0].burndown.shortfall.total() < was[0].burndown.shortfall.total()
}

test "freeing the wasted cells leaves every burndown as it was" (sketch: Sketch) {
  var plan = sketch.plan()
  was = predict(plan)
  free_wasted_cells(edit plan)
  now = predict(plan)
  expect was.account().total() - now.account().total() == 1200 * count_cells_to_free(was)
  expect count_cells_to_free(now) == 0
  still_wasted = now.cells.sum(cells => cells.count(shares => is_all_wasted(shares)))
  expect still_wasted == count_cells_to_keep(was)
  for at, outlook in now.outlooks {
    expect outlook.burndown.steps.map(it => it.after)
      == was.outlooks[at].burndown.steps.map(it => it.after)
  }
}

test "freeing takes no waiting time from a project with no finish date" (sketch: Sketch) {
  var plan = sketch.plan()
  was = predict(plan).outlooks
  free_wasted_cells(edit plan)
  for at, outlook in predict(plan).outlooks {
    if outlook.ending is not :falls_short(_) { continue }
    expect outlook.burndown.account().waiting == was[at].burndown.account().waiting
  }
}

// Alpha finishes, and Beta's design never does.
test "a cell is kept, split or whole, just if some of it waits on a project with no finish date" {
  var plan = plan_needing([(5, 2.5, 0), (9, 5, 0)])
  hire(edit plan, "Dee", [:design], "1 1")
  hire(edit plan, "Bo", [:build], "1 12 1 12 1 2")
  hire(edit plan, "Tess", [:test], "2 12")
  forecast = predict(plan)
  expect (count_cells_to_free(forecast), count_cells_to_keep(forecast)) == (4, 3)
  free_wasted_cells(edit plan)
  expect [1, 2].map(row => paint_of(plan, row)) == [". 12 1 12 . 2 . .", ". . . . . . . ."]
}

// Nia's first cell gets nothing done, but that practice makes her a faster builder.
test "a cell in which a newcomer only learns isn't freed, however little they have to learn" {
  var plan = plan_needing([(2.5, 1.3, 0)])
  plan.set_assumptions(assumptions.Assumptions { starting_pace: each(40, 99) })
  hire(edit plan, "Dee", [:design], "1")
  hire(edit plan, "Nia", [:design, :build], "1 1", knows: [])
  hire(edit plan, "Vic", [:design], "1")
  free_wasted_cells(edit plan)
  expect [0, 1, 2].map(row => paint_of(plan, row))
    == ["1 . . . . . . .", "1 1 . . . . . .", ". . . . . . . ."]
}

test "filling stops as soon as the project finishes" (sketch: Sketch) {
  before = sketch.plan()
  var after = copy before
  fill_shortfall(edit after, 1)
  var needed = 0
  for at, row in after.rows {
    for half, cell in row.cells {
      if cell == before.rows[at].cells[half] { continue }
      var fewer = copy after
      fewer.dab(at, half, :erase)
      if burn_down(fewer, fewer.projects[0]).finish() is none { needed += 1 }
    }
  }

  expect after == before or needed > 0
}
