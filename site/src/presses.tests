import test_tabs { BrowserTab, css, open_tab, wait }

with test_tabs

const callums_cell = css("#cell-6-15")
const as_in_sample = "Apr 21 – Apr 23: Card Freeze and Instant Payments"
const painted_over = "Apr 21 – Apr 23: Savings Pots"

fn card_freeze(tab: BrowserTab) -> List<Text> { tab.texts(css("#lane-2 .headline > *")) }

// Clicks whatever is under the pointer by now.
fn click_here(tab: BrowserTab) {
  tab.pointer_down()
  tab.pointer_up()
}

test "a double click on Cancel leaves the cell behind it, which a click a second later paints" {
  tab = open_tab("/")
  tab.resize(1366, 650)
  for button in ["Plan", "Start an empty plan"] { tab.click(button) }
  wait(1s)
  tab.hover("Cancel")
  click_here(tab)
  wait(120ms)
  click_here(tab)
  expect tab.is_disabled("Undo") and card_freeze(tab)[0] == "Fri Apr 23"
  wait(1s)
  tab.click(callums_cell)
  expect tab.name_of(callums_cell) == painted_over
  expect card_freeze(tab) == ["No finish date", "1 day short"]
}

test "the click that closes Assumptions leaves its cell, which a click a second later paints" {
  tab = open_tab("/")
  tab.click("Assumptions")
  tab.click(callums_cell)
  expect not tab.is_visible("Use the usual values")
  expect tab.name_of(callums_cell) == as_in_sample and tab.is_disabled("Undo")
  wait(1s)
  tab.click(callums_cell)
  expect tab.name_of(callums_cell) == painted_over
}
