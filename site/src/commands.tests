import test_tabs { css }
import ./pages { cell_at, open_plan, saved_paint, worked_plan }
import ./rules/assumptions
import ./rules/estimate { Days }
import ./rules/fixtures { hire, plan_needing }

with test_tabs

test "a plan can be painted from the keyboard alone" {
  tab = open_plan(worked_plan())
  tab.focus(css("#grid"))
  for key in "2 space right s space right e space right t space".split(' ') { tab.press(key) }
  expect saved_paint(tab)[0] == "2 12 . off . . . off"
  for key in ["ctrl+z", "ctrl+z", "ctrl+shift+z"] { tab.press(key) }
  expect saved_paint(tab)[0] == "2 12 . . . . . off"
}

test "of eleven projects, the digits pick just the first nine, and the ledger lists them all" {
  var plan = plan_needing(List.filled(11, (Days.units(0), Days.units(100), Days.units(0))))
  hire(edit plan, "Bo", [:build], "")
  tab = open_plan(plan)
  for key in ["9", "0"] {
    tab.press_in(css("#grid"), key)
    expect tab.texts(css(".brush[aria-pressed=true] .project-name")) == ["Iota"]
  }

  expect tab.is_disabled("Undo")
  expect tab.texts(css(".ledger .title")) == plan.projects.map(it => it.name)
  expect tab.is_visible("1–11 of 11")
  expect tab.texts(css(":is(.person, .total) .trail")) == ["Nothing painted", "Nothing painted"]
}

test "Undo during a drag takes back just the drag" {
  tab = open_plan(worked_plan())
  tab.click(cell_at(2, 0))
  tab.hover(cell_at(2, 2))
  tab.pointer_down()
  tab.press("ctrl+z")
  tab.pointer_up()
  expect saved_paint(tab)[2] == "1 . . . 1 1 1 ."
}

test "the help gives this plan's own assumptions" {
  var plan = worked_plan()
  plan.set_assumptions(assumptions.Assumptions {
    switching_cost: 35,
    starting_pace: 60,
    learning_weeks: 3,
  })

  tab = open_plan(plan)
  tab.press("?")
  expect tab.has_text(css(".help"), "takes 35% off")
  expect tab.has_text(css(".help"), "60% of full pace, and is up to speed after 3 weeks")
}
