import json
import test_tabs { css }
import ./pages { open_plan, saved_plan, worked_plan }
import ./rules/fixtures { days_of }
import ./rules/plan { Plan }

with test_tabs

type Change = paint | rename_bo | teach_tess_alpha | resize_alpha | lengthen | remove_bo

fn changed(take plan: Plan, change: Change) -> Plan {
  match change {
    :paint => plan.dab(2, 0, :fill(2))
    :rename_bo => plan.put_person(Person { ..copy plan.rows[1].person, name: "Bob" })
    :teach_tess_alpha => plan.set_veterans(1, [1, 2, 3])
    :resize_alpha => plan.put_project(Project { ..copy plan.projects[0], need: days_of(5, 9, 2) })
    :lengthen => plan.set_calendar(copy plan.start, 5)
    :remove_bo => plan.remove_person(2)
  }

  plan
}

test "another tab's change closes a form just when saving it would reverse that change" {
  set_time_limit(120s)
  forms: List<(List<Text>, List<Change>)> = [
    (["Add person"], []),
    (["Add project"], []),
    (["Edit Bo"], [:rename_bo, :remove_bo]),
    (["Edit Tess"], [:teach_tess_alpha]),
    (["Edit Alpha"], [:teach_tess_alpha, :resize_alpha, :remove_bo]),
    (["Plan", "Start and length…"], [:lengthen]),
    (["Plan", "Carry forward…"], Change.all),
  ]
  (buttons, clashes) = forms[each(0..forms.size)]
  tab = open_plan(worked_plan())
  for change in Change.all {
    tab.store(:local, "plan", json.encode(worked_plan()))
    for button in buttons { tab.click(button) }
    theirs = changed(worked_plan(), change)
    tab.store(:local, "plan", json.encode(theirs))
    expect (change, tab.count(css("form")) == 0) == (change, clashes.has(change))
    if tab.count(css("form")) == 1 { tab.click("Save") }
    expect saved_plan(tab) == theirs
    tab.press("escape")
  }
}
