import test_tabs { css }
import ./pages { cell_at, open_plan, saved_paint, worked_plan }
import ./rules/assumptions

with test_tabs

test "a plan can be painted from the keyboard alone" {
  tab = open_plan(worked_plan())
  tab.focus(css("#grid"))
  for key in "2 space right s space right e space right t space".split(' ') { tab.press(key) }
  expect saved_paint(tab)[0] == "2 12 . off . . . off"
  for key in ["ctrl+z", "ctrl+z", "ctrl+shift+z"] { tab.press(key) }
  expect saved_paint(tab)[0] == "2 12 . . . . . off"
}

test "Undo during a drag takes back just the drag" {
  tab = open_plan(worked_plan())
  tab.click(cell_at(2, 0))
  tab.hover(cell_at(2, 2))
  tab.pointer_down()
  tab.press("ctrl+z")
  tab.pointer_up()
  expect saved_paint(tab)[2] == "1 . . . 1 1 1 ."
}

test "the help gives this plan's own assumptions" {
  var plan = worked_plan()
  plan.set_assumptions(assumptions.Assumptions {
    switching_cost: 35,
    starting_pace: 60,
    learning_weeks: 3,
  })

  tab = open_plan(plan)
  tab.press("?")
  expect tab.has_text(css(".help"), "takes 35% off")
  expect tab.has_text(css(".help"), "60% of full pace, and is up to speed after 3 weeks")
}
