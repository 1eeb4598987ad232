import test_tabs { BrowserTab, css }
import ./pages { cell_at, open_plan, saved_paint, saved_plan, textures, worked_plan }
import ./rules/fixtures { hire, plan_needing }

with test_tabs

// Starts to paint Beta over Bo's last three half weeks, and keeps the button down.
fn begin_drag(tab: BrowserTab) {
  tab.click("Paint Beta")
  tab.hover(cell_at(1, 5))
  tab.pointer_down()
  tab.point_at(cell_at(1, 7), 5.0, 5.0)
}

test "a drag paints a rectangle, and gives back the cells that it retreats from" {
  tab = open_plan(worked_plan())
  tab.click("Paint Beta")
  tab.hover(cell_at(2, 3))
  tab.pointer_down()
  tab.point_at(cell_at(0, 0), -40.0, -40.0)
  tab.point_at(cell_at(1, 2), 5.0, 5.0)
  tab.pointer_up()
  expect saved_paint(tab) == ["1 1 1 . . . . off", ". 1 2 2 1 . . .", ". . 2 2 1 1 1 ."]
}

test "the forecast follows a drag, and Escape calls it off" {
  tab = open_plan(worked_plan())
  begin_drag(tab)
  expect tab.texts(css("#lane-2 .badge")) == ["3.5 days short"]
  tab.press("escape")
  tab.pointer_up()
  expect tab.texts(css("#lane-2 .badge")) == ["11 days short"]
  expect tab.is_disabled("Undo")
}

test "a whole drag is one step to undo, and painting it again is none" {
  tab = open_plan(worked_plan())
  for _ in 0..2 {
    begin_drag(tab)
    tab.pointer_up()
  }

  tab.click("Undo")
  expect saved_paint(tab)[1] == ". 1 12 12 1 . . ." and tab.is_disabled("Undo")
  tab.click("Redo")
  tab.reload()
  expect textures(tab, "#cell-1-7 .paint-orange") == ["productive 1200"]
}

test "Shift or the switch splits a cell, and the right button and Inspect leave it alone" {
  tab = open_plan(worked_plan())
  tab.click("Paint Beta")
  tab.key_down("shift")
  tab.click(cell_at(0, 0))
  tab.key_up("shift")
  tab.click("Split cells")
  tab.click(cell_at(0, 1))
  tab.right_click(cell_at(0, 2))
  tab.click("Inspect")
  tab.click(cell_at(0, 3))
  expect saved_paint(tab)[0] == "12 12 1 . . . . off"
}

test "a cell is split three ways, and the page says why it takes no fourth project" {
  var plan = plan_needing([(0, 10, 0), (0, 10, 0), (0, 10, 0), (0, 10, 0)])
  hire(edit plan, "Bo", [:build], "", knows: [1, 2, 3, 4])
  tab = open_plan(plan)
  tab.click("Split cells")
  for name in ["Alpha", "Beta", "Gamma"] {
    tab.click("Paint {name}")
    tab.click(cell_at(0, 0))
  }

  third = "Build: 4 h productive, 2.7 h switching"
  expect tab.texts(css(".inspector .share p span")) == [third, third, third]
  shortfalls: List<Text> = ["9.5 days short", "9.5 days short", "9.5 days short", "10 days short"]
  refusal = "A half week can be split among 3 projects at most."
  expect tab.texts(css(".lane .badge")) == shortfalls and not tab.is_visible(refusal)
  tab.click("Paint Delta")
  tab.click(cell_at(0, 0))
  expect saved_paint(tab) == ["123 . . . . . . ."]
  expect tab.texts(css(".lane .badge")) == shortfalls and tab.is_visible(refusal)
}

test "Shift doesn't split a cell with Space, or once a drag has begun" {
  var plan = plan_needing([(0, 10, 0), (0, 10, 0)])
  hire(edit plan, "Bo", [:build], "1 1 1 1")
  tab = open_plan(plan)
  tab.click("Paint Beta")
  tab.press_in(css("#grid"), "shift+space")
  expect saved_paint(tab) == ["2 1 1 1 . . . ."]
  tab.hover(cell_at(0, 1))
  tab.pointer_down()
  tab.key_down("shift")
  tab.hover(cell_at(0, 2))
  tab.pointer_up()
  expect saved_paint(tab) == ["2 2 2 1 . . . ."]
}

test "time off has to be erased before it's painted, and the page says so" {
  tab = open_plan(worked_plan())
  tab.click(cell_at(0, 7))
  expect tab.is_visible("Time off was left as it is. Erase it to paint there.")
  tab.click("Erase")
  tab.click(cell_at(0, 7))
  tab.click("Time off")
  tab.click(cell_at(0, 0))
  expect saved_paint(tab)[0] == "off 1 1 . . . . ."
}

test "the keys paint a cell or a block, and leaving the grid drops an unfinished block" {
  tab = open_plan(worked_plan())
  tab.focus(css("#grid"))
  for key in [
    "down", "down", "down", "space", "right", "right", "shift+right", "enter", "shift+end", "tab",
  ] {
    tab.press(key)
  }

  expect saved_paint(tab)[2] == "1 . 1 1 1 1 1 ."
  expect textures(tab, "#cell-2-7").is_empty()
}

test "a finger paints, unless its touch is interrupted" {
  tab = open_plan(worked_plan())
  tab.finger_down(cell_at(2, 0), 5.0, 5.0)
  tab.finger_move(cell_at(2, 3), 5.0, 5.0)
  tab.cancel_touch()
  expect textures(tab, "#cell-2-0").is_empty()
  tab.finger_down(cell_at(2, 0), 5.0, 5.0)
  tab.finger_move(cell_at(2, 1), 5.0, 5.0)
  tab.finger_up()
  expect saved_paint(tab)[2] == "1 1 . . 1 1 1 ."
}

test "another tab's change calls off a drag, and can't be undone from here" {
  tab = open_plan(worked_plan())
  tab.click(cell_at(1, 0))
  other = test_tabs.open_tab("/")
  begin_drag(tab)
  other.click(cell_at(2, 0))
  tab.pointer_up()
  expect saved_paint(tab)[1..] == ["1 1 12 12 1 . . .", "1 . . . 1 1 1 ."]
  expect tab.is_disabled("Undo")
}

test "the keys do nothing in a grid that has no people" {
  tab = open_plan(plan_needing([(1, 1, 1)]))
  tab.click("Add person")
  tab.press("escape")
  tab.press("tab")
  expect tab.count(css("#grid:focus")) == 1
  for key in ["shift+down", "space"] { tab.press(key) }
  expect tab.is_disabled("Undo")
}

test "a drag past the edge of a long plan scrolls to what it paints" {
  var plan = worked_plan()
  plan.set_calendar(copy plan.start, 26)
  tab = open_plan(plan)
  tab.hover(cell_at(2, 28))
  tab.pointer_down()
  tab.point_at(cell_at(2, 28), 120.0, 20.0)
  tab.pointer_up()
  last = saved_plan(tab).rows[2].cells.find_last_where(it => it.is_painted()) else 0
  trail = tab.bounding_box(css(".person:last-child .trail"))
  expect last > 30 and tab.bounding_box(cell_at(2, last)).x < trail.x
}

test "a second finger doesn't take over a stroke" {
  tab = open_plan(worked_plan())
  tab.finger_down(cell_at(2, 1), 20.0, 20.0)
  tab.finger_down(cell_at(0, 5), 20.0, 20.0, finger: 2)
  tab.finger_up(finger: 2)
  expect tab.is_disabled("Undo")
  tab.finger_up()
  expect saved_paint(tab) == ["1 1 1 . . . . off", ". 1 12 12 1 . . .", ". 1 . . 1 1 1 ."]
}

test "the cursor stays in the grid when its row is taken away" {
  tab = open_plan(worked_plan())
  for button in ["Edit Tess", "Remove", "Undo"] { tab.click(button) }
  tab.press_in(css("#grid"), "ctrl+end")
  tab.press("ctrl+shift+z")
  expect tab.texts(css(".inspector > p strong")) == ["Bo"]
}

test "tabbing back into a long grid shows the cell that Space would paint" {
  var plan = worked_plan()
  plan.set_calendar(copy plan.start, 52)
  tab = open_plan(plan)
  tab.press_in(css("#grid"), "end")
  for key in ["tab", "shift+tab"] { tab.press(key) }
  expect tab.is_focused(css("#grid"))
  expect tab.bounding_box(css(".cursor")).x < tab.bounding_box(css(".total .trail")).x
}

test "the cursor is in view after a Tab into the grid, from either side and in any corner" {
  set_time_limit(120s)
  var plan = worked_plan()
  plan.set_calendar(copy plan.start, 26)
  for at in 0..12 { hire(edit plan, "Person {at}", [:build], "") }
  (neighbor, key) = each(("Add person", "tab"), ("Edit Dee", "shift+tab"))
  tab = open_plan(plan)
  tab.resize(1000, 500)
  for corner in [["ctrl+home"], ["ctrl+home", "end"], ["ctrl+end"], ["ctrl+end", "home"]] {
    for move in corner { tab.press_in(css("#grid"), move) }
    tab.focus(neighbor)
    tab.press(key)
    ring = tab.bounding_box(css(".cursor"))
    (lead, trail) = (tab.bounding_box(css(".total .lead")), tab.bounding_box(css(".total .trail")))
    brushes = tab.bounding_box(css(".brushes"))
    expect lead.x + lead.width < ring.x + ring.width / 2.0 < trail.x
    expect brushes.y + brushes.height < ring.y + ring.height / 2.0 < 500.0
  }
}
