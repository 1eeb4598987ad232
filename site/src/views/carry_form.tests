import json
import random
import test_tabs { BrowserTab, css, open_tab, role }
import ../pages {
  barely_begun_plan, cell_at, open_file, open_plan, pick_from_menu, saved_paint, saved_plan,
  verdict, worked_plan,
}
import ../rules/fixtures { date, days_of, hire, plan_needing }
import ../rules/sample { sample_plan }

with test_tabs

fn choose(tab: BrowserTab, day: Str) { tab.type(css("input[type=date]"), day) }

fn begin_carry(tab: BrowserTab, day: Str) {
  pick_from_menu(tab, "Carry forward…")
  choose(tab, day)
}

fn carry(tab: BrowserTab, day: Str) {
  begin_carry(tab, day)
  tab.click("Save")
}

fn figures(tab: BrowserTab, name: Str) -> Text {
  Skill.all.map(stage => tab.value("{stage.label} days left in {name}")).join(" ")
}

fn previews(tab: BrowserTab) -> List<Text> { tab.texts(css(".preview .headline > *")) }

fn finishes(tab: BrowserTab) -> List<Text> {
  tab.texts(css(".lane :is(.headline strong, .badge.danger, .slip)"))
}

fn leaving(tab: BrowserTab) -> Text {
  tab.texts(css(".leaving"))[0].cut_text(" of paint or time off will leave the grid.").0
}

test "the sample is carried to the end of March with the same finishes, in one step" {
  tab = open_tab("/")
  begin_carry(tab, "2027-03-31")
  names = ["Savings Pots", "Card Freeze", "Instant Payments", "Joint Accounts"]
  expect names.map(name => figures(tab, name))
    == ["0.0 0.0 7.5", "0.0 2.5 5.0", "0.0 40.0 12.5", "10.0 25.0 5.0"]
  expect leaving(tab) == "34 cells"
  shown = previews(tab)
  tab.click("Save")
  expect tab.texts(css(".headline > *")) == shown
  weeks = tab.texts(css(".heading:first-child .axis span"))
  expect (weeks.size, weeks[0], weeks[11]) == (12, "Mar 29", "Jun 14")
  expect saved_paint(tab)[1].starts_with("off off . 4")
  expect finishes(tab)
    == ["Wed Apr 7", "Fri Apr 23", "Wed May 12", "No finish date", "11.3 days short"]
  expect verdict(tab, 1)[2..] == ["Held up by testing", "One more tester would save ½ week"]
  expect tab.is_visible("52 cells") and tab.is_visible("Free 4 wasted cells")
  tab.click("Undo")
  expect saved_plan(tab) == sample_plan(date("2027-03-01")) and tab.is_disabled("Undo")
}

fn page_of(tab: BrowserTab) -> List<Text> { tab.texts(css(".lines, .ledger")) }

test "a project launches in the weeks that leave, whether they leave at once or one at a time" {
  set_time_limit(120s)
  tab = open_tab("/")
  begin_carry(tab, "2027-04-12")
  expect leaving(tab) == "55 cells"
  expect figures(tab, "Instant Payments") == "0.0 22.2 12.5"
  expect figures(tab, "Joint Accounts") == "1.3 25.0 5.0"
  tab.click("Save")
  expect verdict(tab, 1) == ["Launched Wed Apr 7", "2 days early"]
  expect finishes(tab)[1..] == ["Fri Apr 23", "Wed May 12", "No finish date", "11.3 days short"]
  tab.click("Edit Wen Zhao")
  expect tab.texts(css(".practice small")) == ["5 days of practice on Instant Payments"]

  weekly = open_tab("/", browser: "laptop")
  for _ in 0..6 {
    pick_from_menu(weekly, "Carry forward…")
    weekly.click("Save")
  }

  tab.click("Cancel")
  expect page_of(weekly) == page_of(tab) and saved_plan(weekly) == saved_plan(tab)
}

test "a carried plan outlasts a reload and a download, with its launches, slips and practice" {
  tab = open_tab("/")
  begin_carry(tab, "2027-04-12")
  tab.type("Test days left in Card Freeze", "99")
  tab.click("Save")
  page = page_of(tab)
  tab.reload()
  expect page_of(tab) == page and tab.is_visible("Was Fri Apr 23")
  pick_from_menu(tab, "Download")

  other = open_tab("/", browser: "laptop")
  open_file(other, tab.downloads()[0].text())
  other.click("Replace")
  expect page_of(other) == page and saved_plan(other) == saved_plan(tab)
}

test "more testing than was forecast shows as a slip, until the gap is filled" {
  tab = open_tab("/")
  begin_carry(tab, "2027-03-29")
  tab.type("Test days left in Savings Pots", "10")
  expect previews(tab)[..2] == ["No finish date", "2.5 days short"]
  tab.click("Save")
  expect finishes(tab)[..4] == ["No finish date", "2.5 days short", "Was Wed Apr 7", "Fri Apr 23"]
  tab.click("Fill the gap in Savings Pots")
  expect saved_paint(tab)[5].starts_with("1 1 1 . off")
  expect finishes(tab)[..2] == ["Wed Apr 7", "Fri Apr 23"]
}

test "a project that's corrected to nothing has launched, until its form gives it days" {
  tab = open_tab("/")
  begin_carry(tab, "2027-03-29")
  for stage in ["Build", "Test"] { tab.type("{stage} days left in Card Freeze", "0") }
  tab.click("Save")
  launch: List<Text> = ["Launched Fri Mar 26", "21 days early", "Was Fri Apr 23"]
  expect verdict(tab, 2) == launch and verdict(tab, 3)[0] == "Wed May 12"
  expect tab.texts(css(".ledger tbody tr:nth-child(2) > :not(:first-child)"))
    == ["10", "0", "0", "0", "0", "0", "10"]
  pick_from_menu(tab, "Carry forward…")
  expect tab.texts(css("form .project > :last-child"))
    == ["Savings Pots", "Instant Payments", "Joint Accounts"]
  tab.click("Cancel")
  tab.click("Edit Card Freeze")
  tab.type("Name", "Card Lock")
  tab.click("Save")
  expect verdict(tab, 2) == launch
  tab.click("Edit Card Lock")
  tab.type("Build days", "2.5")
  tab.type("Test days", "5")
  tab.click("Save")
  expect verdict(tab, 2)[0] == "Fri Apr 23" and tab.count(css(".slip")) == 0
}

test "a newcomer's exact minutes and practice are carried, and later assumptions apply to them" {
  var plan = plan_needing([(0, 8.7, 0)])
  hire(edit plan, "Nia", [:build], "1 1 1 1 1 1 1 1", knows: [])
  tab = open_plan(plan)
  expect finishes(tab) == ["Wed Mar 17"]
  begin_carry(tab, "2027-03-08")
  expect figures(tab, "Alpha") == "0.0 6.4 0.0"
  tab.click("Save")
  tab.click("Edit Alpha")
  tab.type("Name", "Omega")
  tab.click("Save")
  expect finishes(tab) == ["Wed Mar 17"] and saved_plan(tab).projects[0].need.build == 3036
  tab.click("Assumptions")
  tab.type("Time to reach full pace", "4")
  tab.press("escape")
  expect finishes(tab) == ["Fri Mar 19", "Was Wed Mar 17"]
  tab.click("Undo")
  expect finishes(tab) == ["Wed Mar 17"]
  tab.click("Edit Omega")
  tab.type("Build days", "6.5")
  tab.click("Save")
  expect finishes(tab) == ["Fri Mar 19", "Was Wed Mar 17"]
}

test "Fill the gap takes the builder with carried practice, unless the other knows the project" {
  var plan = plan_needing([(0, 8.7, 0)])
  hire(edit plan, "Uma", [:build], "", knows: [])
  hire(edit plan, "Lou", [:build], "1 1 1 1", knows: [])
  tab = open_plan(plan)
  carry(tab, "2027-03-15")
  expect finishes(tab) == ["No finish date", "2.5 days short"]
  tab.click("Fill the gap in Alpha")
  expect saved_paint(tab) == [". . . . . . . .", "1 . . . . . . ."]
  expect finishes(tab)[0] == "Wed Mar 17"
  for target in ["Undo", "Edit Alpha", role(:checkbox, "Uma"), "Save", "Fill the gap in Alpha"] {
    tab.click(target)
  }

  expect saved_paint(tab) == ["1 . . . . . . .", ". . . . . . . ."]
}

test "a finished stage can be reopened, and the later paint then waits on it" {
  var plan = plan_needing([(5, 10, 0)])
  hire(edit plan, "Dee", [:design], "1 1")
  hire(edit plan, "Bo", [:build], ". . 1 1 1 1 1 1")
  tab = open_plan(plan)
  begin_carry(tab, "2027-03-08")
  expect figures(tab, "Alpha") == "0.0 10.0 0.0"
  tab.type("Design days left in Alpha", "2")
  tab.click("Save")
  expect verdict(tab, 1) == [
    "No finish date",
    "12 days short",
    "Was Fri Mar 19",
    "Held up by design",
    "Days left: 2 design, 10 build",
    "With one more designer, it would finish on Wed Mar 24",
  ]
  expect tab.count(css(".cell .texture-waiting")) == 6
  expect tab.count(css(".ledger > header button")) == 0
  tab.click("Fill the gap in Alpha")
  expect saved_paint(tab)[0] == "1 . . . . . . ." and finishes(tab)[0] == "Wed Mar 24"
}

test "a plan can be carried past its end, but not to its first week or with a bad figure" {
  tab = open_plan(barely_begun_plan())
  pick_from_menu(tab, "Carry forward…")
  for day in ["2027-03-07", "2027-02-22", ""] {
    choose(tab, day)
    tab.click("Save")
    expect tab.texts(css("form [role=alert]")) == ["Choose a date after the plan’s first week."]
  }

  choose(tab, "2027-03-15")
  for typed in ["-1", "2.55", "9999.1", "lots", ""] {
    tab.type("Build days left in Alpha", typed)
    tab.click("Save")
    expect saved_plan(tab) == barely_begun_plan() and previews(tab).is_empty()
  }

  expect tab.texts(css("form [role=alert]")) == ["Enter 0 to 9999 days for each stage."]
  tab.type("Test days left in Alpha", "-1")
  choose(tab, "2027-04-12")
  expect figures(tab, "Alpha") == "0.0 7.5 0.0" and leaving(tab) == "1 cell"
  tab.click("Save")
  expect saved_paint(tab) == [". . . . . . . ."]
  expect finishes(tab) == ["No finish date", "7.5 days short"]
  expect tab.is_visible("With one more builder, it would finish on Wed Apr 21")
}

test "a project says that it had no finish date, until the next carry" {
  tab = open_plan(barely_begun_plan())
  begin_carry(tab, "2027-03-08")
  tab.type("Build days left in Alpha", "2.5")
  tab.click("Save")
  expect finishes(tab) == ["No finish date", "2.5 days short"]
  tab.click(cell_at(0, 0))
  expect finishes(tab) == ["Wed Mar 10", "Had no finish date"]
  carry(tab, "2027-03-15")
  expect verdict(tab, 1) == ["Launched Wed Mar 10"]
  pick_from_menu(tab, "Carry forward…")
  expect tab.is_visible("No project is under way.")
}

test "an untouched week has the forecast's figures, and another day of a week has that week's" {
  tab = open_plan(worked_plan())
  pick_from_menu(tab, "Carry forward…")
  tab.type("Test days left in Beta", "9999")
  choose(tab, "2027-03-14")
  expect figures(tab, "Beta") == "0.0 10.0 9999.0"
  choose(tab, "2027-03-15")
  expect figures(tab, "Beta") == "0.0 8.0 3.0"
  tab.type("Design days left in Beta", "9999")
  tab.click("Save")
  expect saved_plan(tab).projects.map(it => it.need) == [days_of(0, 2, 2), days_of(9999, 8, 3)]
}

test "Download saves the plan as it stands, and Cancel or Escape changes nothing" {
  tab = open_plan(worked_plan())
  pick_from_menu(tab, "Carry forward…")
  tab.type("Test days left in Beta", "1")
  tab.click(role(:button, "Download"))
  expect json.try_decode<Plan>(tab.downloads()[0].text()) == worked_plan()
  expect tab.count(css("form")) == 1
  if each(true, false) { tab.click("Cancel") } else { tab.press("escape") }
  expect tab.count(css("form")) == 0 and saved_plan(tab) == worked_plan()
}

const pots = "Savings Pots Launched Wed Apr 7"
const freeze = "Card Freeze Launched Fri Apr 23"

// Each launch that the form lists, and whether it's ticked. The heading shows just if there are
// any.
fn to_clear(tab: BrowserTab) -> List<(Text, Bool)> {
  labels = tab.texts(css(".old-launches label"))
  expect tab.is_visible("Clear old launches") == not labels.is_empty()
  labels.map(label => (label, tab.is_checked(label)))
}

fn lanes(tab: BrowserTab) -> List<Text> { tab.texts(css(".lane .name strong")) }

fn sample_on(day: Str) -> Plan { carried_to(sample_plan(date("2027-03-01")), date(day)) }

test "a launch is cleared once it's two weeks old, in the carry's one step to undo" {
  set_time_limit(120s)
  tab = open_tab("/")
  carry(tab, "2027-04-12")
  before = page_of(tab)
  begin_carry(tab, "2027-04-19")
  expect to_clear(tab).is_empty()
  choose(tab, "2027-04-26")
  expect to_clear(tab) == [(pots, true)]
  tab.click("Save")
  left: List<Text> = ["Card Freeze", "Instant Payments", "Joint Accounts"]
  expect lanes(tab) == left and tab.texts(css(".brush .project-name")) == left
  expect tab.count(css(".ledger tbody tr:has(.project)")) == 3
  expect finishes(tab) == ["Launched Fri Apr 23", "Wed May 12", "No finish date", "11.3 days short"]
  tab.click("Undo")
  expect page_of(tab) == before and saved_plan(tab) == sample_on("2027-04-12")
}

test "an unticked launch is kept this time, and is ticked in a week that's untouched" {
  set_time_limit(120s)
  tab = open_plan(sample_on("2027-04-12"))
  begin_carry(tab, "2027-04-26")
  tab.click(pots)
  for day in ["", "2027-04-30"] { choose(tab, day) }
  expect to_clear(tab) == [(pots, false)]
  tab.click("Save")
  expect lanes(tab).size == 4
  begin_carry(tab, "2027-05-03")
  expect to_clear(tab) == [(pots, true)]
  tab.click(pots)
  choose(tab, "2027-05-10")
  expect to_clear(tab) == [(pots, true), (freeze, true)]
  tab.click(freeze)
  tab.click("Save")
  expect lanes(tab) == ["Card Freeze", "Instant Payments", "Joint Accounts"]
}

fn wens_practice(tab: BrowserTab) -> List<Text> {
  tab.click("Edit Wen Zhao")
  practice = tab.texts(css(".practice small"))
  tab.click("Cancel")
  practice
}

test "launches are seen before they're cleared, and a new project inherits nothing from them" {
  set_time_limit(120s)
  tab = open_tab("/")
  begin_carry(tab, "2027-06-07")
  expect to_clear(tab).is_empty()
  tab.click("Save")
  expect finishes(tab).count(it => it.starts_with("Launched")) == 3
  joint = "10 days of practice on Joint Accounts"
  expect wens_practice(tab) == ["15 days of practice on Instant Payments", joint]
  begin_carry(tab, "2027-06-14")
  expect to_clear(tab)
    == [(pots, true), (freeze, true), ("Instant Payments Launched Wed May 12", true)]
  tab.click("Save")
  for _ in 0..2 {
    expect lanes(tab) == ["Joint Accounts"]
    expect finishes(tab) == ["No finish date", "11.3 days short"]
    tab.reload()
  }

  tab.click("Add project")
  expect tab.is_checked("blue")
  tab.type("Name", "Round Ups")
  tab.type("Build days", "5")
  tab.click("Save")
  expect saved_plan(tab).rows.flat_map(row => row.person.knows) == [4, 4]
  expect wens_practice(tab) == [joint]
}

test "a reopened project that's corrected to nothing launches in this carry, and stays" {
  set_time_limit(120s)
  tab = open_plan(sample_on("2027-04-12"))
  tab.click("Edit Savings Pots")
  tab.type("Test days", "1")
  tab.click("Save")
  begin_carry(tab, "2027-04-26")
  tab.type("Test days left in Savings Pots", "0")
  expect to_clear(tab).is_empty()
  tab.click("Save")
  expect verdict(tab, 1)[0] == "Launched Fri Apr 23"
}

test "Download and Cancel clear nothing, and clearing the last project leaves the people" {
  set_time_limit(120s)
  var plan = plan_needing([(0, 2.5, 0)])
  hire(edit plan, "Bo", [:build], "1")
  tab = open_plan(plan)
  carry(tab, "2027-03-08")
  before = saved_plan(tab)
  begin_carry(tab, "2027-03-22")
  expect to_clear(tab) == [("Alpha Launched Wed Mar 3", true)]
  tab.click(role(:button, "Download"))
  expect json.try_decode<Plan>(tab.downloads()[0].text()) == before
  tab.click("Cancel")
  expect finishes(tab) == ["Launched Wed Mar 3"] and saved_plan(tab) == before
  carry(tab, "2027-03-22")
  expect tab.count("Edit Bo") == 1 and lanes(tab).is_empty()
  expect tab.is_visible("There’s nothing to launch yet. Add a project, and it becomes a brush.")
}

// Beta gets a day from each split cell. With them to itself, it would finish on Wed Mar 24.
test "an old launch that shares a cell with a live project is kept until that paint has gone" {
  set_time_limit(120s)
  var plan = plan_needing([(0, 2.5, 0), (0, 2, 0)])
  hire(edit plan, "Bo", [:build], "1 . . . . . 12 12")
  tab = open_plan(carried_to(plan, date("2027-03-08")))
  begin_carry(tab, "2027-03-22")
  expect to_clear(tab).is_empty()
  expect tab.is_visible("Alpha won’t be cleared, as it’s still painted in the weeks that stay.")
  tab.click("Save")
  expect finishes(tab) == ["Launched Wed Mar 3", "Fri Mar 26"]
  expect saved_paint(tab) == ["12 12 . . . . . ."]
  begin_carry(tab, "2027-03-29")
  expect to_clear(tab) == [("Alpha Launched Wed Mar 3", true)]
  expect tab.count(css(".still-painted")) == 0
}

test "a figure that's refused comes back blank, and never shows in another week" {
  tab = open_plan(worked_plan())
  begin_carry(tab, "2027-03-08")
  tab.type("Test days left in Beta", "lots")
  choose(tab, "2027-03-15")
  tab.type("Test days left in Beta", "-1")
  choose(tab, "2027-03-08")
  expect tab.value("Test days left in Beta") == ""
  tab.click("Save")
  expect tab.texts(css("form [role=alert]")) == ["Enter 0 to 9999 days for each stage."]
}

// Types over the date's day, a key at a time, so the field passes through another date on its way.
fn type_day(tab: BrowserTab, digits: Str) {
  tab.focus("Download")
  tab.press_in(css("input[type=date]"), "right")
  for digit in digits.chars { tab.press("{digit}") }
}

test "a correction outlasts typing another day of its week" {
  set_time_limit(120s)
  tab = open_tab("/")
  begin_carry(tab, "2027-04-12")
  expect figures(tab, "Card Freeze") == "0.0 0.0 4.0"
  tab.type("Test days left in Card Freeze", "20")
  type_day(tab, "14")
  expect tab.value(css("input[type=date]")) == "2027-04-14"
  expect figures(tab, "Card Freeze") == "0.0 0.0 20.0"
  expect previews(tab)[2..4] == ["No finish date", "16 days short"]
  tab.click("Save")
  expect verdict(tab, 2)[..2] == ["No finish date", "16 days short"]
}

test "a correction waits in its own week, isn't saved with another, and goes with the form" {
  set_time_limit(120s)
  tab = open_tab("/")
  begin_carry(tab, "2027-04-12")
  tab.type("Test days left in Card Freeze", "20")
  choose(tab, "2027-04-19")
  expect figures(tab, "Card Freeze") == "0.0 0.0 2.0" and previews(tab)[2] == "Fri Apr 23"
  choose(tab, "2027-04-13")
  expect figures(tab, "Card Freeze") == "0.0 0.0 20.0"
  choose(tab, "2027-04-19")
  tab.click("Save")
  expect verdict(tab, 2)[0] == "Fri Apr 23"
  tab.click("Undo")
  begin_carry(tab, "2027-04-12")
  expect figures(tab, "Card Freeze") == "0.0 0.0 4.0"
}

test "an unticked launch outlasts typing another day of its week" {
  set_time_limit(120s)
  tab = open_tab("/")
  carry(tab, "2027-04-12")
  begin_carry(tab, "2027-05-10")
  tab.click(pots)
  type_day(tab, "12")
  expect tab.value(css("input[type=date]")) == "2027-05-12"
  expect to_clear(tab) == [(pots, false)]
  tab.click("Save")
  expect lanes(tab) == ["Savings Pots", "Card Freeze", "Instant Payments", "Joint Accounts"]
}

// Alpha launched on Wed Mar 3, and Bo builds 5 of Beta's days a week. The plan starts on March 8.
fn plan_under_way() -> Plan {
  var plan = plan_needing([(0, 2.5, 0), (0, 20, 5)])
  hire(edit plan, "Bo", [:build], "1 . 2 2 2 2 2 2")
  carried_to(plan, date("2027-03-08"))
}

const alpha = "Alpha Launched Wed Mar 3"

// What the form should hold for one week of that plan. A blank figure is none.
data Sheet { building: Int?, clears_alpha: Bool }

fn Sheet.figure(self) -> Text { @building.map(days => "{days}.0") else "" }

// The weeks of March 15, 22 and 29. In the first, Alpha is too recent to be listed.
const untouched: List<Sheet> = [
  Sheet { building: 15, clears_alpha: false },
  Sheet { building: 10, clears_alpha: true },
  Sheet { building: 5, clears_alpha: true },
]

// A run in Chromium takes seconds, so a few seeds stand in for a test's usual 200 inputs.
test "each week shows what was last entered for it, by any route, and only the last is saved" {
  set_time_limit(120s)
  var dice = random.new(each(0..8))
  tab = open_plan(plan_under_way())
  pick_from_menu(tab, "Carry forward…")
  var sheets = untouched, week = 0
  for _ in 0..16 {
    match dice.below(10) {
      0 | 1 => choose(tab, "")
      2 | 3 => choose(tab, "2027-03-09")
      4 => {
        tab.press("escape")
        pick_from_menu(tab, "Carry forward…")
        sheets = untouched
      }
      else => {}
    }

    day = dice.below(17)
    choose(tab, "2027-03-{15 + day}")
    week = day / 7
    edit sheet = sheets[week]
    expect figures(tab, "Beta") == "0.0 {sheet.figure()} 5.0"
    expect to_clear(tab) == if week == 0 { [] } else { [(alpha, sheet.clears_alpha)] }
    if dice.below(2) == 0 {
      sheet.building = if dice.below(4) == 0 { none } else { 1 + dice.below(99) }
      tab.type("Build days left in Beta", sheet.figure())
    }

    if week > 0 and dice.below(2) == 0 {
      sheet.clears_alpha = not sheet.clears_alpha
      tab.click(alpha)
    }
  }

  tab.click("Save")
  saved = saved_plan(tab)
  if sheets[week].building is some(days) {
    expect saved.start == date("2027-03-{15 + week * 7}")
    expect saved.project(2)?.need == days_of(0, Days.units(days * 10), 5)
    expect (saved.project(1) is none) == sheets[week].clears_alpha
  } else {
    expect saved == plan_under_way()
  }
}
