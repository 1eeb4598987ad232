import test_tabs { BrowserTab, css }
import ../pages { cell_at, open_plan, saved_plan, textures, worked_plan }

with test_tabs

test "each slider changes its own cost, and a run of adjustments is one step to undo" {
  tab = open_plan(worked_plan())
  tab.click("Assumptions")
  tab.type("Lost to each extra project", "0")
  expect tab.texts(css("#lane-2 .badge")) == ["10.5 days short"]
  tab.type("A newcomer’s starting pace", "50")
  expect textures(tab, "#cell-2-5") == ["productive 600", "overhead 600"]
  tab.type("Time to reach full pace", "0")
  expect tab.texts(css("#lane-1 .headline strong")) == ["Fri Mar 19"]
  expect tab.texts(css("label b")) == ["0%", "50%", "0 weeks"]
  tab.press("escape")
  tab.click("Undo")
  expect saved_plan(tab) == worked_plan() and tab.is_disabled("Undo")
}

test "an adjustment after painting is a step of its own" {
  tab = open_plan(worked_plan())
  tab.click("Assumptions")
  tab.type("Time to reach full pace", "5")
  tab.press("escape")
  tab.click(cell_at(2, 0))
  painted = saved_plan(tab)
  tab.click("Assumptions")
  tab.click("Use the usual values")
  expect saved_plan(tab).assumptions.learning_weeks == 2
  tab.press("escape")
  tab.click("Undo")
  expect saved_plan(tab) == painted
}

test "Undo brings back the assumptions that the usual values replaced" {
  tab = open_plan(worked_plan())
  tab.click("Assumptions")
  tab.type("Time to reach full pace", "5")
  tab.click("Use the usual values")
  tab.press("escape")
  tab.click("Undo")
  expect saved_plan(tab).assumptions.learning_weeks == 5
}

type Move = slide | use_usual | reopen

fn learning_weeks(tab: BrowserTab) -> Int { saved_plan(tab).assumptions.learning_weeks }

test "Undo can reach every setting that was left in the panel or reset, in any run of moves" {
  set_time_limit(240s)
  tab = open_plan(worked_plan())
  tab.click("Assumptions")
  var settled: List<Int> = [learning_weeks(tab)]
  for at, move in [Move.slide, Move.all[each(0..3)], Move.all[each(0..3)], Move.all[each(0..3)]] {
    if move != :slide { settled.push(learning_weeks(tab)) }
    match move {
      :slide => tab.type("Time to reach full pace", "{3 + at}")
      :use_usual => tab.click("Use the usual values")
      :reopen => {
        tab.press("escape")
        tab.click("Assumptions")
      }
    }
  }

  tab.press("escape")
  var reached: List<Int> = [learning_weeks(tab)]
  while not tab.is_disabled("Undo") {
    tab.click("Undo")
    reached.push(learning_weeks(tab))
  }

  expect settled.filter(it => not reached.has(it)) == []
}
