import test_tabs { BrowserTab, css, open_blank_tab, open_tab, wait }
import ./pages {
  Opener, cell_at, open_by, open_plan, pick_from_menu, saved_paint, saved_plan, verdict,
  worked_plan,
}
import ./rules/fixtures { hire }
import ./rules/plan { Plan }

with test_tabs

const callums_cell = css("#cell-6-15")
const as_in_sample = "Apr 21 – Apr 23: Card Freeze and Instant Payments"
const painted_over = "Apr 21 – Apr 23: Savings Pots"

// Clicks whatever is under the pointer by now.
fn click_here(tab: BrowserTab) {
  tab.pointer_down()
  tab.pointer_up()
}

test "a double click on Cancel leaves the cell behind it, which a click a second later paints" {
  tab = open_tab("/")
  tab.resize(1366, 650)
  pick_from_menu(tab, "Start an empty plan")
  wait(1s)
  tab.hover("Cancel")
  click_here(tab)
  wait(120ms)
  click_here(tab)
  expect tab.is_disabled("Undo") and verdict(tab, 2)[0] == "Fri Apr 23"
  wait(1s)
  tab.click(callums_cell)
  expect tab.name_of(callums_cell) == painted_over
  expect verdict(tab, 2)[..3] == ["No finish date", "1 day short", "Held up by testing"]
}

test "the click that closes Assumptions leaves its cell, which a click a second later paints" {
  tab = open_tab("/")
  tab.click("Assumptions")
  tab.click(callums_cell)
  expect not tab.is_visible("Use the usual values")
  expect tab.name_of(callums_cell) == as_in_sample and tab.is_disabled("Undo")
  wait(1s)
  tab.click(callums_cell)
  expect tab.name_of(callums_cell) == painted_over
}

// There are enough people for the grid to lie behind whatever opens.
fn tall_plan() -> Plan {
  var plan = worked_plan()
  for at in 0..11 { hire(edit plan, "Person {at}", [:build], "") }
  plan
}

type Hand = mouse | finger

data Point { x: F64, y: F64 }

fn middle_of(tab: BrowserTab, target: Str) -> Point {
  box = tab.bounding_box(target)
  Point { x: box.x + box.width / 2.0, y: box.y + box.height / 2.0 }
}

// Clicks or taps whatever is at that point of the window.
fn press_at(tab: BrowserTab, hand: Hand, point: Point) {
  top = if tab.count(css("dialog")) > 0 { css("dialog") } else { css("html") }
  box = tab.bounding_box(top)
  if hand == :mouse {
    tab.point_at(top, point.x - box.x, point.y - box.y)
    click_here(tab)
  } else {
    tab.finger_down(top, point.x - box.x, point.y - box.y)
    tab.finger_up()
  }
}

// All that a click on the page could change.
fn state_of(tab: BrowserTab) -> (Plan, List<Text>, Bool) {
  shown = tab.texts(css("dialog, .floating-panel:not(:has([role=tooltip])), [aria-pressed=true]"))
  (saved_plan(tab), shown, tab.is_focused(css("#grid")))
}

test "however something is closed, no cell is painted and a double click's second half does nothing" {
  set_time_limit(120s)
  outside = cell_at(12, 0)
  ways: List<(Opener, Text)> = [
    (:click("Edit Bo"), "Save"),
    (:click("Add person"), "Cancel"),
    (:click("Add project"), "Cancel"),
    (:menu_item("Start and length…"), "Save"),
    (:menu_item("Carry forward…"), "Cancel"),
    (:menu_item("Start an empty plan"), "Cancel"),
    (:menu_item("Open a file…"), "Cancel"),
    (:menu_item("Open a file…"), outside),
    (:click("Plan"), "Download"),
    (:click("Plan"), "Open a file…"),
    (:click("Plan"), outside),
    (:click("How it works"), "Close"),
    (:click("How it works"), outside),
    (:click("Assumptions"), "Assumptions"),
    (:click("Assumptions"), outside),
    (:click(cell_at(0, 7)), "Dismiss"),
  ]
  hand = each(Hand.mouse, Hand.finger)
  (opener, closer) = ways[each(0..ways.size)]
  tab = open_plan(tall_plan())
  tab.resize(760, 800)
  behind = middle_of(tab, outside)
  open_by(tab, opener)
  wait(1s)
  point = if closer == outside { behind } else { middle_of(tab, closer) }
  press_at(tab, hand, point)
  wait(450ms)
  expect saved_plan(tab) == tall_plan()
  closed = state_of(tab)
  press_at(tab, hand, Point { x: point.x + 3.0, y: point.y - 3.0 })
  expect state_of(tab) == closed

  wait(1s)
  if tab.count(css("dialog")) > 0 { tab.press("escape") }
  press_at(tab, hand, behind)
  expect saved_paint(tab)[12] == "1 . . . . . . ."
}

test "the click that closes a panel doesn't fill a gap or free cells, but a key or later click does" {
  set_time_limit(120s)
  button = each("Fill the gap in Beta", "Free 3 wasted cells")
  tab = open_plan(worked_plan())
  tab.click("Assumptions")
  tab.click(button)
  expect not tab.is_visible("Use the usual values") and saved_plan(tab) == worked_plan()
  if each(true, false) {
    tab.press_in(button, "enter")
  } else {
    wait(1s)
    tab.click(button)
  }

  expect saved_plan(tab) != worked_plan()
}

test "a key that's held after it has closed the help doesn't paint" {
  tab = open_plan(worked_plan())
  for key in ["down", "?"] { tab.press_in(css("#grid"), key) }
  tab.focus("Close")
  tab.key_down("enter")
  expect tab.is_focused(css("#grid"))
  tab.key_repeat("enter")
  tab.key_up("enter")
  expect saved_plan(tab) == worked_plan()
  tab.press("enter")
  expect saved_paint(tab)[1] == "1 1 12 12 1 . . ."
}

test "a click that closes Assumptions still picks a brush, and a quick drag elsewhere paints" {
  tab = open_plan(worked_plan())
  for button in ["Assumptions", "Paint Beta"] { tab.click(button) }
  tab.drag(cell_at(2, 0), cell_at(2, 1))
  expect saved_paint(tab)[2] == "2 2 . . 1 1 1 ."
}

test "quick clicks all count if they close nothing" {
  tab = open_plan(worked_plan())
  tab.click("Assumptions")
  tab.press("escape")
  for half in 0..2 { tab.click(cell_at(2, half)) }
  expect saved_paint(tab)[2] == "1 1 . . 1 1 1 ."
  tab.double_click("Undo")
  expect saved_plan(tab) == worked_plan()
}

// A test's page doesn't glide on after a flick, so turns of the wheel stand in for that.
fn glide(tab: BrowserTab, over: Str, x: F64, y: F64) {
  for _ in 0..3 {
    wait(16ms)
    tab.scroll_by(over, x, y)
  }
}

test "a touch that stops the weeks paints nothing, and a tap a second later does" {
  tab = open_blank_tab()
  tab.add_touch_screen()
  tab.resize(390, 750)
  tab.visit("/")
  chart = css("#lane-1 .chart")
  tab.finger_down(chart, 200.0, 30.0)
  tab.finger_move(chart, 40.0, 30.0)
  tab.finger_up()
  glide(tab, css(".total"), 50.0, 0.0)
  tab.finger_down(callums_cell, 15.0, 20.0)
  wait(80ms)
  tab.finger_up()
  expect tab.name_of(callums_cell) == as_in_sample and tab.is_disabled("Undo")
  wait(1s)
  tab.tap(callums_cell)
  expect tab.name_of(callums_cell) == painted_over
}

// A long, tall plan, which has been scrolled so that it can go on in any direction.
fn open_midway() -> BrowserTab {
  var plan = tall_plan()
  plan.set_calendar(copy plan.start, 26)
  tab = open_plan(plan)
  tab.resize(390, 750)
  tab.scroll_by(cell_at(5, 2), 300.0, 0.0)
  tab.scroll_by(cell_at(5, 14), 0.0, 100.0)
  wait(1s)
  tab
}

fn touch(tab: BrowserTab, last_half: Int) {
  tab.finger_down(cell_at(6, 13), 15.0, 20.0)
  wait(300ms)
  if last_half != 13 { tab.finger_move(cell_at(6, last_half), 15.0, 20.0) }
  tab.finger_up()
}

test "a tap or a drag paints just if the page was still when it began, whichever way that scrolled" {
  set_time_limit(120s)
  (x, y) = each((5.0, 0.0), (-5.0, 0.0), (0.0, 10.0), (0.0, -10.0))
  last_half = each(13, 15)
  tab = open_midway()
  before = saved_plan(tab)
  for stillness in [0ms, 150ms] {
    glide(tab, cell_at(5, 14), x, y)
    wait(stillness)
    touch(tab, last_half)
    expect saved_plan(tab) == before
  }

  glide(tab, cell_at(5, 14), x, y)
  wait(250ms)
  touch(tab, last_half)
  var painted = before
  for half in 13..=last_half { painted.dab(6, half, :fill(1)) }
  expect saved_plan(tab) == painted
}

test "a mouse paints straight after a scroll" {
  tab = open_midway()
  glide(tab, cell_at(5, 14), 10.0, 0.0)
  tab.click(cell_at(6, 13))
  expect saved_plan(tab).rows[6].cells[13].is_painted()
}
