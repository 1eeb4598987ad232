import test_tabs { css }
import ../pages { cell_at, nearly_designed_plan, open_plan, slow_design_plan, verdict, worked_plan }
import ../rules/assumptions { Assumptions }
import ../rules/carry { carried_to }
import ../rules/estimate { Days }
import ../rules/fixtures { date, hire, plan_needing }
import ../rules/sample { sample_plan }

with test_tabs

type Tenths = Decimal(1)

test "a project with enough effort gets a date, and one without gets its shortfall" {
  tab = open_plan(worked_plan())
  expect tab.texts(css(".lane .name small")) == ["11 days of work", "13 days of work"]
  expect tab.texts(css(".headline > *")) == ["Wed Mar 24", "No finish date", "11 days short"]

  // Another builder would let Tess start a half week sooner. That ties with another tester, and
  // building is the longer stage.
  expect tab.texts(css(".verdict b")) == ["building", "building"]
  expect tab.texts(css(".why"))
    == ["One more builder would save ½ week", "Days left: 8 build, 3 test"]
  expect tab.count(css("#lane-1 .flag")) == 1 and tab.count(css("#lane-2 .flag")) == 0
}

test "a finish is compared with its target in calendar days" {
  (target, margin) =
    each(("2027-03-19", "5 days late"), ("2027-03-24", "On target"), ("2027-03-25", "1 day early"))
  var plan = worked_plan()
  alpha = Project { ..plan.projects[0], target: date(target) }
  plan.put_project(alpha)
  expect open_plan(plan).texts(css("#lane-1 .badge")) == [margin]
}

test "a tenth of a day of missing design leaves all the later work short" {
  tab = open_plan(nearly_designed_plan())
  expect verdict(tab, 1) == [
    "No finish date",
    "35.1 days short",
    "Held up by design",
    "Days left: 0.1 design, 30 build, 5 test",
    "With one more designer, it would finish on Fri Apr 30",
  ]
}

test "a project that's just over one cell short doesn't look as if one cell would do" {
  var plan = plan_needing([(0, 3.9, 0)])
  plan.set_assumptions(Assumptions { starting_pace: 55 })
  hire(edit plan, "Nia", [:build], "1", knows: [])

  // Nia does 1.375 days, which leaves 2.525.
  expect open_plan(plan).texts(css(".badge, .why")) == ["2.6 days short", "Days left: 2.6 build"]
}

// Nia does 1.375 days and the extra builder 5, which leaves 2.525.
test "the shortfall with one more person is rounded up to a tenth of a day" {
  var plan = plan_needing([(0, 8.9, 0)], weeks: 1)
  plan.set_assumptions(Assumptions { starting_pace: 55 })
  hire(edit plan, "Nia", [:build], "1", knows: [])
  expect verdict(open_plan(plan), 1).last() == "With one more builder, it would be 2.6 days short"
}

// Each of these paces leaves a different fraction of a tenth of a day.
test "wherever work that's left is shown, it's the least number of tenths that would cover it" {
  starting_pace = each(40, 41, 42, 43)
  var plan = plan_needing([(0, 3.9, 1)])
  plan.set_assumptions(Assumptions { starting_pace })
  hire(edit plan, "Nia", [:build], "1", knows: [])
  hire(edit plan, "Tess", [:test], ". 1")
  building = 39 * 48 - 12 * starting_pace
  tab = open_plan(plan)
  tab.hover(cell_at(1, 1))
  figures = [
    (tab.texts(css(".badge"))[0], "", building + 480),
    (tab.texts(css(".why"))[0], "Days left: ", building),
    (tab.texts(css(".inspector .share p span"))[0], "waiting on ", building),
    (tab.name_of(css(".chart > svg")), "days to ", building + 480),
  ]
  for (text, lead, minutes) in figures {
    rest = if lead.is_empty() { text } else { text.cut_text(lead).1 else panic("no figure") }
    shown = Tenths.read(rest.cut(' ').0) else panic("that isn't a number of days")
    expect minutes <= shown.units * 48 < minutes + 48
  }
}

test "a lane shows more days than one stage can have, if its stages add up to that" {
  tab = open_plan(plan_needing([(9999, 9999, 9999)]))
  expect tab.texts(css(".lane :is(.name small, .badge)"))
    == ["29997 days of work", "29997 days short"]
}

test "a holdup names its own skill and saving, or says that more help would save nothing" {
  (design_days, paint, skill, why) = each(
    (Days.units(25), "1 1", "design", "It's the longest stage"),
    (Days.units(100), "1 1 1 1 1", "design", "One more designer would save 1 week"),
    (Days.units(25), "1 . . . 1", "testing", "One more tester would save 1½ weeks"),
  )
  var plan = plan_needing([(design_days, 0, 2.5)])
  hire(edit plan, "Sam", [:design, :test], paint)
  expect open_plan(plan).texts(css(".verdict b, .why")) == [skill, why]
}

test "testers who wait through the whole plan aren't blamed for the launch" {
  var plan = plan_needing([(0, 20, 2.5)])
  hire(edit plan, "Bo", [:build], "1 1 1 1 1 1 1 1")
  hire(edit plan, "Tess", [:test], "1 1 1 1 1 1 1 1")
  tab = open_plan(plan)
  expect tab.texts(css(".verdict b, .why"))
    == ["building", "The plan ends before testing can start"]
  expect tab.texts(css(".stage.holdup")) == ["Build"]
}

test "a slow design is blamed when it keeps a builder waiting" {
  tab = open_plan(slow_design_plan(15))
  expect verdict(tab, 1) == [
    "No finish date",
    "10 days short",
    "Held up by design",
    "Days left: 10 build",
    "With one more designer, it would finish on Fri Apr 2",
  ]
  expect tab.texts(css(".stage.holdup")) == ["Design"]
}

test "a slow design isn't blamed when no builder could start any sooner" {
  tab = open_plan(slow_design_plan(15, building: ". . . . . . . . 1 1"))
  expect verdict(tab, 1) == [
    "No finish date",
    "10 days short",
    "Held up by building",
    "Days left: 10 build",
    "With one more builder, it would be 5 days short",
  ]
}

test "of two skills that would each finish a project, the one that finishes it sooner is blamed" {
  tab = open_plan(slow_design_plan(10))
  expect verdict(tab, 1) == [
    "No finish date",
    "5 days short",
    "Held up by design",
    "Days left: 5 build",
    "With one more designer, it would finish on Fri Mar 26",
  ]
}

test "of two skills that would finish a project on the same day, the later is blamed" {
  var plan = plan_needing([(5, 5, 0)], weeks: 2)
  hire(edit plan, "Dee", [:design], "1 1")
  hire(edit plan, "Bo", [:build], "1 1 1")
  expect verdict(open_plan(plan), 1) == [
    "No finish date",
    "2.5 days short",
    "Held up by building",
    "Days left: 2.5 build",
    "With one more builder, it would finish on Wed Mar 10",
  ]
}

test "one more person is mentioned only if they'd leave less undone" {
  var plan = plan_needing([(0, 10, 5)], weeks: 2)
  hire(edit plan, "Bo", [:build], "1 1 1 1")
  said: List<Text> = [
    "No finish date",
    "5 days short",
    "Held up by building",
    "The plan ends before testing can start",
  ]
  expect verdict(open_plan(plan), 1) == said
  hire(edit plan, "Tess", [:test], ". . 1 1")
  expect verdict(open_plan(plan), 1)
    == said + ["With one more builder, it would finish on Fri Mar 12"]
}

test "on the sample, only the short project says what one more person would leave" {
  tab = open_plan(sample_plan(date("2027-03-01")))
  expect tab.texts(css(".headline strong"))
    == ["Wed Apr 7", "Fri Apr 23", "Wed May 12", "No finish date"]
  expect tab.texts(css(".verdict b")) == ["building", "testing", "testing", "building"]
  expect tab.texts(css(".why")) == [
    "One more builder would save ½ week",
    "One more tester would save 1½ weeks",
    "One more tester would save 1 week",
    "Days left: 6.3 build, 5 test",
  ]
  expect tab.texts(css("#lane-4 .badge, .prospect"))
    == ["11.3 days short", "With one more builder, it would be 5 days short"]
}

test "a later start shows as a slip from a remembered date, and moves no launch" {
  var plan = carried_to(sample_plan(date("2027-03-01")), date("2027-04-12"))
  expect open_plan(plan).count(css(".slip")) == 0
  plan.set_calendar(date("2027-04-19"), 12)
  expect open_plan(plan).texts(css(".headline strong, .slip")) == [
    "Launched Wed Apr 7",
    "Fri Apr 30",
    "Was Fri Apr 23",
    "Wed May 19",
    "Was Wed May 12",
    "No finish date",
  ]
}

test "a project that's added after a carry has nothing to have slipped from" {
  tab = open_plan(carried_to(worked_plan(), date("2027-03-08")))
  tab.click("Add project")
  tab.type("Name", "Gamma")
  tab.type("Build days", "0.5")
  tab.click("Save")
  tab.click(cell_at(1, 7))
  expect tab.texts(css("#lane-3 .headline strong")) == ["Fri Apr 2"]
  expect tab.count(css(".slip")) == 0
}

// If the page got shorter while scrolled to its end, the grid would slide down under the pointer.
test "a drag that gives a project its date doesn't move the grid" {
  var plan = plan_needing([(0, 7.5, 0)])
  hire(edit plan, "Al", [:build], "1")
  hire(edit plan, "Bo", [:build], "")
  tab = open_plan(plan)
  tab.resize(1280, 560)
  tab.scroll_by(css(".total"), 0.0, 2000.0)
  expect tab.bounding_box(css("h1")).y < 0.0
  line = "With one more builder, it would finish on Fri Mar 5"
  expect tab.is_visible(line)
  tab.hover(cell_at(1, 0))
  top = tab.bounding_box(cell_at(1, 0)).y
  tab.pointer_down()
  tab.hover(cell_at(1, 1))
  expect tab.texts(css(".headline strong")) == ["Fri Mar 5"]
  expect tab.bounding_box(cell_at(1, 0)).y == top
  expect not tab.is_visible(line)
  tab.pointer_up()
  expect tab.count(css(".prospect")) == 0
}

test "a drag that undoes a slip leaves the lane its height until it ends" {
  var plan = plan_needing([(0, 5, 0)])
  hire(edit plan, "Bo", [:build], ". . 1 1 1")
  plan = carried_to(plan, date("2027-03-08"))
  plan.dab(0, 1, :erase)
  tab = open_plan(plan)
  expect tab.is_visible("Was Fri Mar 12")
  tab.hover(cell_at(0, 0))
  height = tab.bounding_box(css(".lane")).height
  tab.pointer_down()
  tab.hover(cell_at(0, 1))
  expect tab.bounding_box(css(".lane")).height == height and not tab.is_visible("Was Fri Mar 12")
  tab.pointer_up()
  expect tab.count(css(".slip")) == 0 and tab.bounding_box(css(".lane")).height < height
}
