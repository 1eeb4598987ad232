import test_tabs { css }
import ../pages { cell_at, open_plan, worked_plan }

with test_tabs

test "a launch says how far the latest change moved it, and marks where it was" {
  tab = open_plan(worked_plan())
  was = tab.bounding_box(css(".flag"))
  tab.click(cell_at(2, 7))
  expect tab.count(css(".moved, .flag.former")) == 0
  tab.click("Erase")
  tab.click(cell_at(2, 5))
  expect tab.texts(css(".moved")) == ["½ week later"]
  expect tab.bounding_box(css(".flag.former")) == was
  tab.click("Undo")
  expect tab.texts(css(".moved")) == ["½ week sooner"]
}
