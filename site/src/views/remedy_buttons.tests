import test_tabs { css }
import ../pages { open_plan, saved_paint, saved_plan, worked_plan }
import ../rules/fixtures { Sketch, hire, plan_needing }

with test_tabs

test "filling a gap gives the project a date, when there's room" {
  var plan = worked_plan()
  plan.set_calendar(copy plan.start, 6)
  tab = open_plan(plan)
  tab.click("Fill the gap in Beta")
  expect saved_paint(tab)[1..] == ["2 1 12 12 1 2 2 2 . . . .", ". . . . 1 1 1 . 2 2 2 ."]
  expect tab.is_visible("Painted 7 free cells. Beta now finishes on Wed Apr 7.")
  expect tab.texts(css("#lane-2 .headline")) == ["Wed Apr 7"]
}

test "when there isn't room, it says why" {
  tab = open_plan(worked_plan())
  for lead in ["Painted 4 free cells.", "Nothing was painted."] {
    tab.click("Fill the gap in Beta")
    expect tab.is_visible("{lead} Beta is still short, as the plan ends before testing can start.")
  }
}

test "when earlier work leaves no room, it doesn't say that an idle builder isn't free" {
  (designing, reason) = each(
    (". . . . . . 1", "no builder is free from Wed Mar 24, when building can start"),
    (". . . . . . . 1", "the plan ends before building can start"),
  )
  var plan = plan_needing([(2.5, 5, 0)])
  hire(edit plan, "Dee", [:design], designing)
  hire(edit plan, "Bo", [:build], "")
  tab = open_plan(plan)
  tab.click("Fill the gap in Alpha")
  expect tab.has_text(css(".toasts"), "Alpha is still short, as {reason}.")
}

test "if it says that nobody is free, that's so from the date it gives" (sketch: Sketch) {
  set_time_limit(240s)
  tab = open_plan(sketch.plan())
  if not tab.is_visible("Fill the gap in Alpha") { return }
  tab.click("Fill the gap in Alpha")
  (plan, said) = (saved_plan(tab), tab.texts(css(".toasts")).join(""))
  first = [1, 3, 8, 10, 15, 17, 22, 24].find_where(day => said.contains("Mar {day},")) else 0
  expect plan.rows.all(row => {
    is_named = row.person.skills.any(skill => said.contains("no {skill.worker} is free"))
    not is_named or not row.cells[first..].any(cell => cell.is_free())
  })
}

test "freeing wasted cells leaves the partly useful ones, and the dates" {
  tab = open_plan(worked_plan())
  tab.click("Free 3 wasted cells")
  expect saved_paint(tab) == ["1 1 . . . . . off", ". . 12 12 1 . . .", ". . . . . 1 1 ."]
  expect tab.texts(css(".headline > *")) == ["Wed Mar 24", "No finish date", "11 days short"]
}
