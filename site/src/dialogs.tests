import json
import test_tabs { css, open_tab }
import ./pages { Opener, open_by, open_plan, saved_plan, worked_plan }
import ./rules/fixtures { days_of }
import ./rules/plan { Plan }

with test_tabs

type Change = paint | rename_bo | teach_tess_alpha | resize_alpha | lengthen | remove_bo

fn changed(take plan: Plan, change: Change) -> Plan {
  match change {
    :paint => plan.dab(2, 0, :fill(2))
    :rename_bo => plan.put_person(Person { ..copy plan.rows[1].person, name: "Bob" })
    :teach_tess_alpha => plan.set_veterans(1, [1, 2, 3])
    :resize_alpha => plan.put_project(Project { ..copy plan.projects[0], need: days_of(5, 9, 2) })
    :lengthen => plan.set_calendar(copy plan.start, 5)
    :remove_bo => plan.remove_person(2)
  }

  plan
}

test "another tab's change closes a form just when saving it would reverse that change" {
  set_time_limit(120s)
  forms: List<(Opener, List<Change>)> = [
    (:click("Add person"), []),
    (:click("Add project"), []),
    (:click("Edit Bo"), [:rename_bo, :remove_bo]),
    (:click("Edit Tess"), [:teach_tess_alpha]),
    (:click("Edit Alpha"), [:teach_tess_alpha, :resize_alpha, :remove_bo]),
    (:menu_item("Start and length…"), [:lengthen]),
    (:menu_item("Carry forward…"), Change.all),
  ]
  (opener, clashes) = forms[each(0..forms.size)]
  tab = open_plan(worked_plan())
  for change in Change.all {
    tab.store(:local, "plan", json.encode(worked_plan()))
    open_by(tab, opener)
    theirs = changed(worked_plan(), change)
    tab.store(:local, "plan", json.encode(theirs))
    expect (change, tab.count(css("form")) == 0) == (change, clashes.has(change))
    if tab.count(css("form")) == 1 { tab.click("Save") }
    expect saved_plan(tab) == theirs
    tab.press("escape")
  }
}

test "a person's form closes if another tab removes that person" {
  tab = open_plan(worked_plan())
  tab.click("Edit Bo")
  expect tab.count(css("form")) == 1
  other = open_tab("/")
  other.click("Edit Bo")
  other.click("Remove")
  expect tab.count(css("form")) == 0
}

test "a half-filled form outlasts a cell that's painted in another tab" {
  tab = open_plan(worked_plan())
  tab.click("Add project")
  tab.type("Name", "Round-ups")
  other = open_tab("/")
  other.press_in(css("#grid"), "t")
  other.press("space")
  expect tab.count(css("form")) == 1 and tab.value("Name") == "Round-ups"
}
