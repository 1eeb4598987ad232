// Clearing old launches, in the form for carrying forward.
import json
import test_tabs { BrowserTab, css, open_tab, role }
import ../pages { open_plan, saved_paint, saved_plan, verdict }
import ../rules/carry { carried_to }
import ../rules/fixtures { date, hire, plan_needing }
import ../rules/plan { Plan }
import ../rules/sample { sample_plan }
import ./carry_helpers {
  begin_carry, choose_day, finishes, lane_names, page_of, save_carry, to_clear,
}

with test_tabs

const pots = "Savings Pots Launched Wed Apr 7"
const freeze = "Card Freeze Launched Fri Apr 23"

fn sample_on(day: Str) -> Plan { carried_to(sample_plan(date("2027-03-01")), date(day)) }

fn wens_practice(tab: BrowserTab) -> List<Text> {
  tab.click("Edit Wen Zhao")
  practice = tab.texts(css(".practice small"))
  tab.click("Cancel")
  practice
}

test "a launch is cleared once it's two weeks old, in the carry's one step to undo" {
  set_time_limit(120s)
  tab = open_tab("/")
  save_carry(tab, "2027-04-12")
  before = page_of(tab)
  begin_carry(tab, "2027-04-19")
  expect to_clear(tab).is_empty()
  choose_day(tab, "2027-04-26")
  expect to_clear(tab) == [(pots, true)]
  tab.click("Save")
  left: List<Text> = ["Card Freeze", "Instant Payments", "Joint Accounts"]
  expect lane_names(tab) == left and tab.texts(css(".brush .project-name")) == left
  expect tab.count(css(".ledger tbody tr:has(.project)")) == 3
  expect finishes(tab) == ["Launched Fri Apr 23", "Wed May 12", "No finish date", "11.3 days short"]
  tab.click("Undo")
  expect page_of(tab) == before and saved_plan(tab) == sample_on("2027-04-12")
}

test "launches are seen before they're cleared, and a new project inherits nothing from them" {
  set_time_limit(120s)
  tab = open_tab("/")
  begin_carry(tab, "2027-06-07")
  expect to_clear(tab).is_empty()
  tab.click("Save")
  expect finishes(tab).count(it => it.starts_with("Launched")) == 3
  joint = "10 days of practice on Joint Accounts"
  expect wens_practice(tab) == ["15 days of practice on Instant Payments", joint]
  begin_carry(tab, "2027-06-14")
  expect to_clear(tab)
    == [(pots, true), (freeze, true), ("Instant Payments Launched Wed May 12", true)]
  tab.click("Save")
  for _ in 0..2 {
    expect lane_names(tab) == ["Joint Accounts"]
    expect finishes(tab) == ["No finish date", "11.3 days short"]
    tab.reload()
  }

  tab.click("Add project")
  expect tab.is_checked("blue")
  tab.type("Name", "Round Ups")
  tab.type("Build days", "5")
  tab.click("Save")
  expect saved_plan(tab).rows.flat_map(row => row.person.knows) == [4, 4]
  expect wens_practice(tab) == [joint]
}

test "an unticked launch is kept this time, and is ticked in a week that's untouched" {
  set_time_limit(120s)
  tab = open_plan(sample_on("2027-04-12"))
  begin_carry(tab, "2027-04-26")
  tab.click(pots)
  for day in ["", "2027-04-30"] { choose_day(tab, day) }
  expect to_clear(tab) == [(pots, false)]
  tab.click("Save")
  expect lane_names(tab).size == 4
  begin_carry(tab, "2027-05-03")
  expect to_clear(tab) == [(pots, true)]
  tab.click(pots)
  choose_day(tab, "2027-05-10")
  expect to_clear(tab) == [(pots, true), (freeze, true)]
  tab.click(freeze)
  tab.click("Save")
  expect lane_names(tab) == ["Card Freeze", "Instant Payments", "Joint Accounts"]
}

test "a reopened project that's corrected to nothing launches in this carry, and stays" {
  set_time_limit(120s)
  tab = open_plan(sample_on("2027-04-12"))
  tab.click("Edit Savings Pots")
  tab.type("Test days", "1")
  tab.click("Save")
  begin_carry(tab, "2027-04-26")
  tab.type("Test days left in Savings Pots", "0")
  expect to_clear(tab).is_empty()
  tab.click("Save")
  expect verdict(tab, 1)[0] == "Launched Fri Apr 23"
}

// Beta gets a day from each split cell. With them to itself, it would finish on Wed Mar 24.
test "an old launch that shares a cell with a live project is kept until that paint has gone" {
  set_time_limit(120s)
  var plan = plan_needing([(0, 2.5, 0), (0, 2, 0)])
  hire(edit plan, "Bo", [:build], "1 . . . . . 12 12")
  tab = open_plan(carried_to(plan, date("2027-03-08")))
  begin_carry(tab, "2027-03-22")
  expect to_clear(tab).is_empty()
  expect tab.is_visible("Alpha won’t be cleared, as it’s still painted in the weeks that stay.")
  tab.click("Save")
  expect finishes(tab) == ["Launched Wed Mar 3", "Fri Mar 26"]
  expect saved_paint(tab) == ["12 12 . . . . . ."]
  begin_carry(tab, "2027-03-29")
  expect to_clear(tab) == [("Alpha Launched Wed Mar 3", true)]
  expect tab.count(css(".still-painted")) == 0
}

test "Download and Cancel clear nothing, and clearing the last project leaves the people" {
  set_time_limit(120s)
  var plan = plan_needing([(0, 2.5, 0)])
  hire(edit plan, "Bo", [:build], "1")
  tab = open_plan(plan)
  save_carry(tab, "2027-03-08")
  before = saved_plan(tab)
  begin_carry(tab, "2027-03-22")
  expect to_clear(tab) == [("Alpha Launched Wed Mar 3", true)]
  tab.click(role(:button, "Download"))
  expect json.try_decode<Plan>(tab.downloads()[0].text()) == before
  tab.click("Cancel")
  expect finishes(tab) == ["Launched Wed Mar 3"] and saved_plan(tab) == before
  save_carry(tab, "2027-03-22")
  expect tab.count("Edit Bo") == 1 and lane_names(tab).is_empty()
  expect tab.is_visible("There’s nothing to launch yet. Add a project, and it becomes a brush.")
}
