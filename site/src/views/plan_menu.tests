import test_tabs { css, open_tab }
import ../pages { drop_file, open_file, open_plan, pick_from_menu, saved_plan, worked_plan }

with test_tabs

test "a downloaded plan opens in another browser, and a damaged one is refused" {
  tab = open_plan(worked_plan())
  pick_from_menu(tab, "Download")
  downloaded = tab.downloads()[0].text()

  other = open_tab("/", browser: "laptop")
  open_file(other, downloaded.replace(`"weeks":4`, `"weeks":9`))
  expect other.is_visible("That file isn’t a plan from this page, so nothing has changed.")
  drop_file(other, downloaded)
  other.click("Replace")
  expect saved_plan(other) == worked_plan() and other.count(css("dialog")) == 0
}

test "an empty plan says what to do, and Undo brings the old one back" {
  tab = open_plan(worked_plan())
  pick_from_menu(tab, "Start an empty plan")
  tab.click("Replace")
  expect tab.count(css(".nothing-yet")) == 2
  tab.click("Undo")
  expect saved_plan(tab) == worked_plan()
}
