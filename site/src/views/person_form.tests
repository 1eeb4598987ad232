import test_tabs { css, role }
import ../pages { cell_at, open_plan, saved_paint, saved_plan, worked_plan }
import ../rules/fixtures { with_practice }

with test_tabs

test "a new person needs a name and a skill, and starts as a newcomer" {
  tab = open_plan(worked_plan())
  tab.click("Add person")
  tab.type("Name", "  ")
  tab.click("Save")
  expect tab.texts(css("form [role=alert]")) == ["Give them a name."]
  tab.type("Name", " Nia ")
  expect tab.texts(css("form [role=alert]")) == ["Tick at least one skill."]
  tab.click(role(:checkbox, "Test"))
  tab.click(role(:checkbox, "Build"))
  tab.click("Save")
  expect saved_plan(tab).rows[3].person == Person { id: 4, name: "Nia", skills: [:build, :test] }
  tab.click("Paint Beta")
  tab.click(cell_at(3, 0))
  expect tab.texts(css("#lane-2 .badge")) == ["10 days short"]
}

test "a form that's left half filled changes nothing, and starts afresh" {
  tab = open_plan(worked_plan())
  tab.click("Edit Bo")
  tab.type("Name", "Bob")
  tab.press("escape")
  tab.click("Edit Dee")
  expect tab.value("Name") == "Dee" and saved_plan(tab) == worked_plan()
}

test "renaming someone keeps their skills and what they know" {
  tab = open_plan(worked_plan())
  tab.click("Edit Bo")
  tab.type("Name", "Bob")
  tab.press("enter")
  expect saved_plan(tab).rows[1].person
    == Person { id: 2, name: "Bob", skills: [:build], knows: [1, 2] }
}

test "a tester who knows the project finishes it sooner" {
  tab = open_plan(worked_plan())
  tab.click("Edit Tess")
  tab.click(role(:checkbox, "Alpha"))
  tab.click("Save")
  expect tab.texts(css("#lane-1 .headline strong")) == ["Fri Mar 19"]
}

test "a person's form shows their carried practice on just the projects that they're new to" {
  var plan = with_practice(worked_plan(), [(1, 2400), (2, 600)]) else panic("it's a valid plan")
  plan.set_veterans(2, [])
  tab = open_plan(plan)
  tab.click("Edit Dee")
  expect tab.texts(css(".practice small")) == ["1.3 days of practice on Beta"]
  tab.click(role(:checkbox, "Alpha"))
  expect tab.texts(css(".practice small"))
    == ["5 days of practice on Alpha", "1.3 days of practice on Beta"]
  tab.click("Save")
  expect saved_plan(tab).rows[0].practice == plan.rows[0].practice
  tab.click("Edit Tess")
  expect tab.count(css(".practice")) == 0
}

test "editing someone keeps their paint and time off, and removing them keeps the others'" {
  tab = open_plan(worked_plan())
  tab.click("Edit Dee")
  tab.click(role(:checkbox, "Test"))
  tab.click("Save")
  tab.click("Edit Bo")
  tab.click("Remove")
  expect saved_plan(tab).rows.map(row => row.person.skills) == [[:design, :test], [:test]]
  expect saved_paint(tab) == ["1 1 1 . . . . off", ". . . . 1 1 1 ."]
}

test "removing the only tester takes away the finish date, until it's undone" {
  tab = open_plan(worked_plan())
  tab.press_in(css("#grid"), "ctrl+end")
  tab.click("Edit Tess")
  tab.click("Remove")
  expect tab.texts(css("#lane-1 .headline > *")) == ["No finish date", "2 days short"]
  tab.click("Undo")
  expect saved_paint(tab)[2] == ". . . . 1 1 1 ."
}
