import test_tabs { css, open_blank_tab, open_tab, wait }
import ./pages { older_plan, open_file }

with test_tabs

test "the first visit shows a launch that's early, one that's late and one that's short" {
  tab = open_tab("/")
  expect tab.texts(css(".lane .badge"))
    == ["2 days early", "7 days late", "2 days early", "11.3 days short"]
}

test "a first visit after a Monday starts the sample on the next, with no line or notice" {
  tab = open_blank_tab()
  wait(24h * each(1, 6))  // It's now Tuesday, March 2, or Sunday, March 7.
  tab.visit("/")
  expect tab.texts(css(".axis span"))[0] == "Mar 8"
  expect tab.texts(css(".headline strong, .badge.danger"))
    == ["Wed Apr 14", "Fri Apr 30", "Wed May 19", "No finish date", "11.3 days short"]
  expect tab.count(css(".today, .today-key, .alert")) == 0
}

test "on a phone the weeks scroll, while the page and the finish dates stay put" {
  tab = open_tab("/")
  tab.resize(390, 800)
  tab.scroll_by(css(".total"), 300.0, 0.0)
  expect tab.bounding_box(css("#cell-0-0")).x < 0.0
  expect not tab.overflows_horizontally(css("html, .brushes"))
  expect tab.bounding_boxes(css(".verdict")).all(box => box.x > 0.0 and box.x + box.width < 390.0)
}

test "a saved plan that can't be read isn't silently swapped for the sample" {
  tab = open_blank_tab()
  tab.store(:local, "plan", `{"weeks":99}`)
  tab.visit("/")
  expect tab.has_text(css(".alert"), "can’t be read")
  expect tab.stored(:local, "plan") == `{"weeks":99}`
}

test "an older plan opens from the browser or a file, and is the same once it's saved again" {
  tab = open_blank_tab()
  is_file = each(false, true)
  if not is_file { tab.store(:local, "plan", older_plan) }
  tab.visit("/")
  if is_file {
    open_file(tab, older_plan)
    tab.click("Replace")
  }

  lane = css(".lane .name small, .headline > *")
  expect tab.texts(lane) == ["2.4 days of work", "Wed Mar 3", "2 days early"]
  tab.click("Edit Alpha")
  tab.type("Name", "Omega")
  tab.click("Save")
  tab.reload()
  expect tab.texts(lane) == ["2.4 days of work", "Wed Mar 3", "2 days early"]
  expect tab.count("Edit Omega") == 1
}

test "random clicks and keys never break the page" {
  set_time_limit(120s)
  tab = open_tab("/")
  tab.run_random_steps(60)
  tab.reload()
  expect tab.count(css(".board")) == 1 and tab.count(css(".alert")) == 0
}
