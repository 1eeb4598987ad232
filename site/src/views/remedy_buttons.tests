import test_tabs { css, role }
import ../pages {
  cell_at, nearly_designed_plan, open_plan, saved_paint, saved_plan, slow_design_plan, textures,
  verdict, worked_plan,
}
import ../rules/fixtures { Sketch, date, hire, plan_needing }
import ../rules/sample { sample_plan }
import ./carry_helpers { finishes, save_carry }

with test_tabs

const free_button = ".ledger header button"

test "filling a gap gives the project a date, when there's room" {
  var plan = worked_plan()
  plan.set_calendar(copy plan.start, 6)
  tab = open_plan(plan)
  tab.click("Fill the gap in Beta")
  expect saved_paint(tab)[1..] == ["2 1 12 12 1 2 2 2 . . . .", ". . . . 1 1 1 . 2 2 2 ."]
  expect tab.is_visible("Painted 7 free cells. Beta now finishes on Wed Apr 7.")
  expect tab.texts(css("#lane-2 .headline")) == ["Wed Apr 7"]
}

test "Fill the gap leaves a cell that it painted, even if that turns out not to be needed" {
  var plan = plan_needing([(0, 2.5, 0)])
  hire(edit plan, "Nia", [:build], "", knows: [])
  hire(edit plan, "Bo", [:build], "off")
  tab = open_plan(plan)
  tab.click("Fill the gap in Alpha")
  expect saved_paint(tab) == ["1 . . . . . . .", "off 1 . . . . . ."]
  expect tab.is_visible("Painted 2 free cells. Alpha now finishes on Fri Mar 5.")
  expect tab.count(css(free_button)) == 0
  tab.click("Erase")
  tab.click(cell_at(0, 0))
  expect saved_paint(tab)[0] == ". . . . . . . ." and verdict(tab, 1)[0] == "Fri Mar 5"
}

test "Fill the gap takes the builder with carried practice, unless the other knows the project" {
  var plan = plan_needing([(0, 8.7, 0)])
  hire(edit plan, "Uma", [:build], "", knows: [])
  hire(edit plan, "Lou", [:build], "1 1 1 1", knows: [])
  tab = open_plan(plan)
  save_carry(tab, "2027-03-15")
  expect finishes(tab) == ["No finish date", "2.5 days short"]
  tab.click("Fill the gap in Alpha")
  expect saved_paint(tab) == [". . . . . . . .", "1 . . . . . . ."]
  expect finishes(tab)[0] == "Wed Mar 17"
  for target in ["Undo", "Edit Alpha", role(:checkbox, "Uma"), "Save", "Fill the gap in Alpha"] {
    tab.click(target)
  }

  expect saved_paint(tab) == ["1 . . . . . . .", ". . . . . . . ."]
}

test "Fill the gap says why a project is still short, whether or not it painted anything" {
  tab = open_plan(worked_plan())
  for lead in ["Painted 4 free cells.", "Nothing was painted."] {
    tab.click("Fill the gap in Beta")
    expect tab.is_visible("{lead} Beta is still short, as the plan ends before testing can start.")
  }
}

test "when earlier work leaves no room, Fill the gap doesn't say that an idle builder isn't free" {
  (designing, reason) = each(
    (". . . . . . 1", "no builder is free from Wed Mar 24, when building can start"),
    (". . . . . . . 1", "the plan ends before building can start"),
  )
  var plan = plan_needing([(2.5, 5, 0)])
  hire(edit plan, "Dee", [:design], designing)
  hire(edit plan, "Bo", [:build], "")
  tab = open_plan(plan)
  tab.click("Fill the gap in Alpha")
  expect tab.has_text(css(".toasts"), "Alpha is still short, as {reason}.")
}

test "if Fill the gap says that nobody is free from a date, nobody is" (sketch: Sketch) {
  set_time_limit(240s)
  tab = open_plan(sketch.plan())
  if not tab.is_visible("Fill the gap in Alpha") { return }
  tab.click("Fill the gap in Alpha")
  (plan, said) = (saved_plan(tab), tab.texts(css(".toasts")).join(""))
  first = [1, 3, 8, 10, 15, 17, 22, 24].find_where(day => said.contains("Mar {day},")) else 0
  expect plan.rows.all(row => {
    is_named = row.person.skills.any(skill => said.contains("no {skill.worker} is free"))
    not is_named or not row.cells[first..].any(cell => cell.is_free())
  })
}

test "freeing wasted cells leaves the partly useful ones, and the dates" {
  tab = open_plan(worked_plan())
  tab.click("Free 3 wasted cells")
  expect saved_paint(tab) == ["1 1 . . . . . off", ". . 12 12 1 . . .", ". . . . . 1 1 ."]
  expect tab.texts(css(".headline > *")) == ["Wed Mar 24", "No finish date", "11 days short"]
}

test "freeing isn't offered when all the wasted cells wait on a project with no finish date" {
  tab = open_plan(slow_design_plan(15))
  expect tab.count(css(".cell:has(.texture-waiting)")) == 8
  expect tab.count(css(free_button)) == 0
}

test "once the gap is filled, the cells that are still wasted can be freed" {
  tab = open_plan(nearly_designed_plan())
  expect tab.count(css(free_button)) == 0
  tab.click(cell_at(0, 2))
  expect tab.texts(css(".headline strong")) == ["Fri Apr 30"]
  expect tab.texts(css(free_button)) == ["Free 2 wasted cells"]
}

test "the sample has 11 cells to free, and none to keep" {
  tab = open_plan(sample_plan(date("2027-03-01")))
  tab.click("Free 11 wasted cells")
  expect tab.is_visible("Freed 11 cells. No finish date moved.")
}

// Bo's split cell waits too, but it's partly productive, so it was never one to erase.
test "freeing says how many wasted cells it kept, and those stay hatched and in the ledger" {
  (testing, kept, wasted) =
    each(("1", "1 cell that waits", "3.8 days"), ("1 1 1", "3 cells that wait", "8.8 days"))
  var plan = plan_needing([(5, 5, 5), (0, 1, 0)])
  hire(edit plan, "Bo", [:build], "12 2 2")
  hire(edit plan, "Tess", [:test], testing)
  tab = open_plan(plan)
  tab.click("Free 2 wasted cells")
  expect tab.is_visible(
    "Freed 2 cells. No finish date moved. Kept {kept} on a project with no finish date."
  )
  expect saved_paint(tab)[0] == "12 . . . . . . ."
  expect textures(tab, "#cell-1-0") == ["waiting 1200"]
  expect tab.texts(css(".stats dt + dd")).last() == wasted
  expect tab.count(css(free_button)) == 0
}
