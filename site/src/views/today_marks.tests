import json
import test_tabs { BrowserTab, css, open_blank_tab, wait }
import ../pages { barely_begun_plan, cell_at, open_plan, pick_from_menu, saved_paint, saved_plan }
import ../rules/fixtures { date }

with test_tabs

// The tests' clock starts at 09:00 on Monday, March 1, 2027, as the plan does.
fn open_after(days: Int) -> BrowserTab {
  open_blank_tab().close()  // A wait that comes before the first tab is counted twice.
  wait(24h * days)
  open_plan(barely_begun_plan())
}

fn notice(tab: BrowserTab) -> List<Text> { tab.texts(css(".age span")) }

test "the notice, the line and the form's first week go by today's week" {
  (days, age, is_marked, week) = each(
    (0, "", true, "2027-03-08"),
    (6, "", true, "2027-03-08"),
    (7, "1 week", true, "2027-03-08"),
    (16, "2 weeks", true, "2027-03-15"),
    (27, "3 weeks", true, "2027-03-22"),
    (28, "4 weeks", false, "2027-03-29"),
  )
  tab = open_after(days)
  expect notice(tab).join("") == if age.is_empty() { "" } else { "This plan began {age} ago" }
  marks = [".track .today", ".chart .today", ".today-key"].map(it => tab.count(css(it)))
  expect marks == List.filled(3, if is_marked { 1 } else { 0 })
  pick_from_menu(tab, "Carry forward…")
  expect tab.value(css("input[type=date]")) == week
}

test "the notice opens the form, and a plan that's carried into the future has no notice or line" {
  tab = open_after(16)
  tab.click("Carry it forward…")
  expect tab.value(css("input[type=date]")) == "2027-03-15"
  tab.type(css("input[type=date]"), "2027-04-12")
  tab.click("Save")
  expect tab.count(css(".age, .today")) == 0 and saved_plan(tab).start == date("2027-04-12")
  tab.press("ctrl+z")
  expect notice(tab) == ["This plan began 2 weeks ago"]
  tab.click("Redo")
  pick_from_menu(tab, "Carry forward…")
  expect tab.value(css("input[type=date]")) == "2027-04-19"
}

test "an open page follows the device's date, and its plan and forecast don't" {
  tab = open_blank_tab()
  tab.set_time_zone("Asia/Tokyo")
  tab.store(:local, "plan", json.encode(barely_begun_plan()))
  wait(24h * 6)
  tab.visit("/")
  forecast = tab.texts(css(".verdict, .ledger"))

  // It's now 18:00 on Sunday in Tokyo.
  wait(5h + 59m)
  expect notice(tab).is_empty()
  wait(2m)
  expect notice(tab) == ["This plan began 1 week ago"]
  expect tab.texts(css(".verdict, .ledger")) == forecast and saved_plan(tab) == barely_begun_plan()
}

test "today's line lies at the end of its day in the grid and the chart, and takes no clicks" {
  tab = open_after(16)
  cell = tab.bounding_box(cell_at(0, 5))
  lines = tab.bounding_boxes(css(".today"))
  expect lines.size == 2
  expect lines.all(line => (line.x + line.width - cell.x - cell.width * 0.2).abs() < 1.0)
  tab.point_at(cell_at(0, 5), cell.width * 0.2 - 1.0, 10.0)
  tab.pointer_down()
  tab.pointer_up()
  expect saved_paint(tab) == ["1 . . . . 1 . ."]
}
