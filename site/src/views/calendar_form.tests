import test_tabs { css }
import ../pages { open_plan, pick_from_menu, saved_paint, worked_plan }

with test_tabs

test "a later start moves the finish by whole weeks" {
  tab = open_plan(worked_plan())
  pick_from_menu(tab, "Start and length…")
  tab.type(css("input[type=date]"), "2027-03-11")
  tab.click("Save")
  expect tab.texts(css("#lane-1 .headline strong")) == ["Wed Mar 31"]
}

test "a longer plan keeps its paint and time off, and the new weeks are free" {
  tab = open_plan(worked_plan())
  pick_from_menu(tab, "Start and length…")
  tab.type("Weeks", "5")
  tab.click("Save")
  expect saved_paint(tab)
    == ["1 1 1 . . . . off . .", ". 1 12 12 1 . . . . .", ". . . . 1 1 1 . . ."]
}

test "shortening the plan warns of all that it drops" {
  tab = open_plan(worked_plan())
  pick_from_menu(tab, "Start and length…")
  tab.type("Weeks", "")
  tab.click("Save")
  expect tab.is_visible("Enter a date, and from 1 to 52 weeks.")
  tab.type("Weeks", "2")
  expect tab.is_visible("That drops 5 cells of paint or time off.")
  tab.click("Save")
  expect saved_paint(tab) == ["1 1 1 .", ". 1 12 12", ". . . ."]
}

test "shortening the plan warns even if all that it drops is time off" {
  var plan = worked_plan()
  plan.dab(2, 6, :erase)
  tab = open_plan(plan)
  pick_from_menu(tab, "Start and length…")
  tab.type("Weeks", "3")
  expect tab.texts(css("form .warning")) == ["That drops 1 cell of paint or time off."]
}
