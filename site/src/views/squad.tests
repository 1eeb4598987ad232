import test_tabs { css }
import ../pages { open_plan, textures, worked_plan }

with test_tabs

test "each cell is drawn as its time was spent" {
  tab = open_plan(worked_plan())
  expect textures(tab, "#cell-0-0") == ["productive 1200"]
  expect textures(tab, "#cell-0-2") == ["unused 1200"]
  expect textures(tab, "#cell-1-0").is_empty()
  expect textures(tab, "#cell-1-1") == ["waiting 1200"]
  expect textures(tab, "#cell-1-2 .paint-orange") == ["productive 480", "overhead 120"]
  expect textures(tab, "#cell-1-4") == ["productive 960", "unused 240"]
  expect textures(tab, "#cell-2-5") == ["productive 480", "overhead 720"]
  expect tab.texts(css("#cell-0-7")) == ["Off"]
}

test "the grid names its weeks, and how much of each person's time counts" {
  tab = open_plan(worked_plan())
  expect tab.texts(css(".axis span"))[..4] == ["Mar 1", "Mar 8", "Mar 15", "Mar 22"]
  expect tab.texts(css(".percent")) == ["67%", "60%", "27%", "52%"]
}
