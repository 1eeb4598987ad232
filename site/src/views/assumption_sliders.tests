import test_tabs { css }
import ../pages { cell_at, open_plan, saved_plan, textures, worked_plan }

with test_tabs

test "each slider changes its own cost, and a run of adjustments is one step to undo" {
  tab = open_plan(worked_plan())
  tab.click("Assumptions")
  tab.type("Lost to each extra project", "0")
  expect tab.texts(css("#lane-2 .badge")) == ["10.5 days short"]
  tab.type("A newcomer’s starting pace", "50")
  expect textures(tab, "#cell-2-5") == ["productive 600", "overhead 600"]
  tab.type("Time to reach full pace", "0")
  expect tab.texts(css("#lane-1 .headline strong")) == ["Fri Mar 19"]
  expect tab.texts(css("label b")) == ["0%", "50%", "0 weeks"]
  tab.press("escape")
  tab.click("Undo")
  expect saved_plan(tab) == worked_plan() and tab.is_disabled("Undo")
}

test "an adjustment after painting is a step of its own" {
  tab = open_plan(worked_plan())
  tab.click("Assumptions")
  tab.type("Time to reach full pace", "5")
  tab.press("escape")
  tab.click(cell_at(2, 0))
  painted = saved_plan(tab)
  tab.click("Assumptions")
  tab.click("Use the usual values")
  expect saved_plan(tab).assumptions.learning_weeks == 2
  tab.press("escape")
  tab.click("Undo")
  expect saved_plan(tab) == painted
}

test "Undo brings back the assumptions that the usual values replaced" {
  tab = open_plan(worked_plan())
  tab.click("Assumptions")
  tab.type("Time to reach full pace", "5")
  tab.click("Use the usual values")
  tab.press("escape")
  tab.click("Undo")
  expect saved_plan(tab).assumptions.learning_weeks == 5
}
