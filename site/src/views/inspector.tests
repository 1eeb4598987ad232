import test_tabs { BrowserTab, css }
import ../pages { cell_at, open_plan, worked_plan }

with test_tabs

fn said_of(tab: BrowserTab, row: Int, half: Int) -> List<Text> {
  tab.hover(cell_at(row, half))
  tab.texts(css(".inspector .share p span"))
}

test "pointing at a cell explains all of its twenty hours" {
  var plan = worked_plan()
  plan.dab(2, 7, :fill(1))
  tab = open_plan(plan)
  expect not tab.is_visible(css(".inspector"))
  expect said_of(tab, 0, 0) == ["Design: 20 h productive"]
  expect said_of(tab, 0, 2) == ["20 h wasted, as none of the work that’s left needs their skills"]
  expect said_of(tab, 0, 3) == ["Free"]
  expect said_of(tab, 0, 7) == ["Time off"]
  expect said_of(tab, 1, 1) == ["20 h wasted, waiting on 2.5 days of design"]
  expect said_of(tab, 1, 2)
    == ["Build: 8 h productive, 2 h switching", "Build: 8 h productive, 2 h switching"]
  expect said_of(tab, 1, 4) == ["Build: 16 h productive, 4 h not needed"]
  expect said_of(tab, 2, 6) == ["Test: 8 h productive, 9 h learning, 3 h not needed"]
  expect said_of(tab, 2, 7) == ["20 h wasted, as the project is already finished"]
  expect tab.texts(css(".inspector > p > *")) == ["Tess", "Mar 24 – Mar 26"]
}

test "the keys can inspect a cell, and a screen reader is told what each cell holds" {
  tab = open_plan(worked_plan())
  tab.press_in(css("#grid"), "end")
  expect tab.texts(css(".inspector .share")) == ["Time off"]
  expect tab.name_of(cell_at(1, 2)) == "Mar 8 – Mar 10: Alpha and Beta"
}
