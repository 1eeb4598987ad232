import test_tabs { css, open_tab, role }
import ../pages { cell_at, open_plan, saved_paint, saved_plan, textures, verdict, worked_plan }
import ../rules/fixtures { date, days_of }
import ../rules/plan { Plan }
import ../rules/work { Work }

with test_tabs

fn launched_plan() -> Plan {
  var plan = worked_plan()
  alpha = Project { ..plan.projects[0], target: date("2027-02-26") }
  plan.put_project(alpha.needing(days_of(0, 0, 0), date("2027-02-24")))
  plan
}

test "a new project becomes the brush, and finishes once it's painted" {
  tab = open_plan(worked_plan())
  tab.click("Add project")
  tab.type("Name", "Round-ups")
  tab.click("Save")
  expect tab.texts(css("form [role=alert]")) == ["Enter some days for at least one stage."]
  tab.type("Build days", "2.5")
  tab.type("Target date (optional)", "2027-03-05")
  tab.click(role(:checkbox, "Bo"))
  tab.click("pink")
  tab.click("Save")
  expect tab.texts(css(".lane.paint-pink .headline > *")) == ["No finish date", "2.5 days short"]
  tab.click(cell_at(1, 0))
  expect tab.texts(css(".lane.paint-pink .headline > *")) == ["Wed Mar 3", "2 days early"]
}

test "saving a project's form untouched changes nothing" {
  var plan = worked_plan()
  alpha = Project { ..plan.projects[0], target: date("2027-03-19") }
  plan.put_project(alpha)
  tab = open_plan(plan)
  tab.click("Edit Alpha")
  expect ["Design days", "Build days", "Test days"].map(it => tab.value(it))
    == ["5.0", "4.0", "2.0"]
  tab.click("Save")
  expect tab.is_disabled("Undo") and tab.count(css("form")) == 0
}

test "days that aren't a valid amount aren't saved as none" {
  tab = open_plan(worked_plan())
  tab.click("Edit Alpha")
  for typed in ["lots", "-3", "10000", "1.25"] {
    tab.type("Build days", typed)
    tab.click("Save")
    expect saved_plan(tab) == worked_plan() and tab.count(css("form")) == 1
  }
}

test "days that aren't valid stay in their field while another stage's are typed" {
  tab = open_plan(worked_plan())
  tab.click("Edit Alpha")
  tab.type("Build days", "lots")
  tab.type("Test days", "3")
  tab.click("Save")
  expect tab.value("Build days") == "lots" and saved_plan(tab) == worked_plan()
}

test "days of work are shown rounded up, and keep their minutes unless they're changed" {
  var plan = worked_plan()
  plan.put_project(Project {
    ..copy plan.projects[0],
    need: Work { design: 1, build: 3036, test: 1 },
  })

  tab = open_plan(plan)
  expect tab.texts(css("#lane-1 .name small")) == ["6.4 days of work"]
  expect tab.name_of(css("#lane-1 .chart > svg")).contains("from 6.4 days")
  tab.click("Edit Alpha")
  expect ["Design days", "Build days", "Test days"].map(it => tab.value(it))
    == ["0.1", "6.4", "0.1"]
  tab.type("Test days", "0.2")
  tab.click("Save")
  expect saved_plan(tab).projects[0].need == Work { design: 1, build: 3036, test: 96 }
}

test "a launched project has its date and margin, but no holdup, stage or flag" {
  tab = open_plan(launched_plan())
  expect tab.texts(css("#lane-1 .verdict p > *")) == ["Launched Wed Feb 24", "2 days early"]
  expect tab.count(css("#lane-1 :is(.why, .stage, .flag)")) == 0
  expect textures(tab, "#cell-0-0") == ["unused 1200"]
}

test "a launched project can be saved with no days, until some days reopen it" {
  tab = open_plan(launched_plan())
  tab.click("Edit Alpha")
  tab.type("Name", "Omega")
  tab.type("Test days", "")
  tab.click("Save")
  expect tab.texts(css(".lane .name strong, #lane-1 .headline strong"))
    == ["Omega", "Launched Wed Feb 24", "Beta"]
  tab.click("Edit Omega")
  tab.type("Design days", "5")
  tab.click("Save")
  expect tab.texts(css("#lane-1 .headline strong")) == ["Fri Mar 5"]
  expect tab.count(css(".moved, .flag.former")) == 0
  tab.click("Edit Omega")
  tab.type("Design days", "0")
  tab.click("Save")
  expect tab.texts(css("form [role=alert]")) == ["Enter some days for at least one stage."]
}

test "editing a project keeps all the paint, and removing it keeps the rest" {
  tab = open_plan(worked_plan())
  tab.click("Edit Alpha")
  tab.type("Build days", "7")
  tab.click("Save")
  expect saved_plan(tab).projects.map(it => it.need) == [days_of(5, 7, 2), days_of(0, 10, 3)]
  expect saved_plan(tab).rows == worked_plan().rows
  tab.click("Edit Alpha")
  tab.click("Remove")
  expect saved_paint(tab) == [". . . . . . . off", ". . 2 2 . . . .", ". . . . . . . ."]
}

test "removing the brush's project clears its paint, and picks another brush" {
  tab = open_plan(worked_plan())
  tab.click("Paint Beta")
  tab.click("Edit Beta")
  tab.click("Remove")
  tab.click(cell_at(1, 7))
  expect saved_paint(tab)[1] == ". 1 1 1 1 . . 1"
}

test "a project with a blank name can still be removed, and removals say what Undo brings back" {
  tab = open_tab("/")
  tab.click("Edit Card Freeze")
  tab.type("Name", " ")
  tab.click("Save")
  expect tab.texts(css("form [role=alert]")) == ["Give the project a name."]
  tab.click("Remove")
  expect tab.is_visible("Card Freeze and its paint were removed. Undo brings them back.")
  expect tab.is_visible("73 cells") and verdict(tab, 3)[0] == "Fri May 7"
  tab.click("Edit Callum Reid")
  tab.click("Remove")
  expect tab.is_visible("Callum Reid was removed. Undo brings them back.")
  expect tab.texts(css(".lane :is(.name strong, .badge)")) == [
    "Savings Pots", "7.5 days short", "Instant Payments", "12.5 days short", "Joint Accounts",
    "11.3 days short",
  ]
}
