// Carrying a plan forward and correcting its work. See carry_clearing.tests and carry_drafts.tests
// for the rest of the form.
import json
import test_tabs { BrowserTab, css, open_tab, role }
import ../pages {
  barely_begun_plan, cell_at, open_file, open_plan, pick_from_menu, saved_paint, saved_plan,
  verdict, worked_plan,
}
import ../rules/fixtures { date, hire, plan_needing }
import ../rules/sample { sample_plan }
import ./carry_helpers { begin_carry, choose_day, figures, finishes, page_of, previews, save_carry }

with test_tabs

fn leaving(tab: BrowserTab) -> Text {
  tab.texts(css(".leaving"))[0].cut_text(" of paint or time off will leave the grid.").0
}

test "the sample is carried to the end of March with the same finishes, in one step" {
  tab = open_tab("/")
  begin_carry(tab, "2027-03-31")
  names = ["Savings Pots", "Card Freeze", "Instant Payments", "Joint Accounts"]
  expect names.map(name => figures(tab, name))
    == ["0.0 0.0 7.5", "0.0 2.5 5.0", "0.0 40.0 12.5", "10.0 25.0 5.0"]
  expect leaving(tab) == "34 cells"
  shown = previews(tab)
  tab.click("Save")
  expect tab.texts(css(".headline > *")) == shown
  weeks = tab.texts(css(".heading:first-child .axis span"))
  expect (weeks.size, weeks[0], weeks[11]) == (12, "Mar 29", "Jun 14")
  expect saved_paint(tab)[1].starts_with("off off . 4")
  expect finishes(tab)
    == ["Wed Apr 7", "Fri Apr 23", "Wed May 12", "No finish date", "11.3 days short"]
  expect verdict(tab, 1)[2..] == ["Held up by testing", "One more tester would save ½ week"]
  expect tab.is_visible("52 cells") and tab.is_visible("Free 4 wasted cells")
  tab.click("Undo")
  expect saved_plan(tab) == sample_plan(date("2027-03-01")) and tab.is_disabled("Undo")
}

test "a project launches in the weeks that leave, whether they leave at once or one at a time" {
  set_time_limit(120s)
  tab = open_tab("/")
  begin_carry(tab, "2027-04-12")
  expect leaving(tab) == "55 cells"
  expect figures(tab, "Instant Payments") == "0.0 22.2 12.5"
  expect figures(tab, "Joint Accounts") == "1.3 25.0 5.0"
  tab.click("Save")
  expect verdict(tab, 1) == ["Launched Wed Apr 7", "2 days early"]
  expect finishes(tab)[1..] == ["Fri Apr 23", "Wed May 12", "No finish date", "11.3 days short"]
  tab.click("Edit Wen Zhao")
  expect tab.texts(css(".practice small")) == ["5 days of practice on Instant Payments"]

  weekly = open_tab("/", browser: "laptop")
  for _ in 0..6 {
    pick_from_menu(weekly, "Carry forward…")
    weekly.click("Save")
  }

  tab.click("Cancel")
  expect page_of(weekly) == page_of(tab) and saved_plan(weekly) == saved_plan(tab)
}

test "a carried plan outlasts a reload and a download, with its launches, slips and practice" {
  tab = open_tab("/")
  begin_carry(tab, "2027-04-12")
  tab.type("Test days left in Card Freeze", "99")
  tab.click("Save")
  page = page_of(tab)
  tab.reload()
  expect page_of(tab) == page and tab.is_visible("Was Fri Apr 23")
  pick_from_menu(tab, "Download")

  other = open_tab("/", browser: "laptop")
  open_file(other, tab.downloads()[0].text())
  other.click("Replace")
  expect page_of(other) == page and saved_plan(other) == saved_plan(tab)
}

test "a newcomer's exact minutes and practice are carried, and later assumptions apply to them" {
  var plan = plan_needing([(0, 8.7, 0)])
  hire(edit plan, "Nia", [:build], "1 1 1 1 1 1 1 1", knows: [])
  tab = open_plan(plan)
  expect finishes(tab) == ["Wed Mar 17"]
  begin_carry(tab, "2027-03-08")
  expect figures(tab, "Alpha") == "0.0 6.4 0.0"
  tab.click("Save")
  tab.click("Edit Alpha")
  tab.type("Name", "Omega")
  tab.click("Save")
  expect finishes(tab) == ["Wed Mar 17"] and saved_plan(tab).projects[0].need.build == 3036
  tab.click("Assumptions")
  tab.type("Time to reach full pace", "4")
  tab.press("escape")
  expect finishes(tab) == ["Fri Mar 19", "Was Wed Mar 17"]
  tab.click("Undo")
  expect finishes(tab) == ["Wed Mar 17"]
  tab.click("Edit Omega")
  tab.type("Build days", "6.5")
  tab.click("Save")
  expect finishes(tab) == ["Fri Mar 19", "Was Wed Mar 17"]
}

test "more testing than was forecast shows as a slip, until the gap is filled" {
  tab = open_tab("/")
  begin_carry(tab, "2027-03-29")
  tab.type("Test days left in Savings Pots", "10")
  expect previews(tab)[..2] == ["No finish date", "2.5 days short"]
  tab.click("Save")
  expect finishes(tab)[..4] == ["No finish date", "2.5 days short", "Was Wed Apr 7", "Fri Apr 23"]
  tab.click("Fill the gap in Savings Pots")
  expect saved_paint(tab)[5].starts_with("1 1 1 . off")
  expect finishes(tab)[..2] == ["Wed Apr 7", "Fri Apr 23"]
}

test "a project says that it had no finish date, until the next carry" {
  tab = open_plan(barely_begun_plan())
  begin_carry(tab, "2027-03-08")
  tab.type("Build days left in Alpha", "2.5")
  tab.click("Save")
  expect finishes(tab) == ["No finish date", "2.5 days short"]
  tab.click(cell_at(0, 0))
  expect finishes(tab) == ["Wed Mar 10", "Had no finish date"]
  save_carry(tab, "2027-03-15")
  expect verdict(tab, 1) == ["Launched Wed Mar 10"]
  pick_from_menu(tab, "Carry forward…")
  expect tab.is_visible("No project is under way.")
}

test "a finished stage can be reopened, and the later paint then waits on it" {
  var plan = plan_needing([(5, 10, 0)])
  hire(edit plan, "Dee", [:design], "1 1")
  hire(edit plan, "Bo", [:build], ". . 1 1 1 1 1 1")
  tab = open_plan(plan)
  begin_carry(tab, "2027-03-08")
  expect figures(tab, "Alpha") == "0.0 10.0 0.0"
  tab.type("Design days left in Alpha", "2")
  tab.click("Save")
  expect verdict(tab, 1) == [
    "No finish date",
    "12 days short",
    "Was Fri Mar 19",
    "Held up by design",
    "Days left: 2 design, 10 build",
    "With one more designer, it would finish on Wed Mar 24",
  ]
  expect tab.count(css(".cell .texture-waiting")) == 6
  expect tab.count(css(".ledger > header button")) == 0
  tab.click("Fill the gap in Alpha")
  expect saved_paint(tab)[0] == "1 . . . . . . ." and finishes(tab)[0] == "Wed Mar 24"
}

test "a project that's corrected to nothing has launched, until its form gives it days" {
  tab = open_tab("/")
  begin_carry(tab, "2027-03-29")
  for stage in ["Build", "Test"] { tab.type("{stage} days left in Card Freeze", "0") }
  tab.click("Save")
  launch: List<Text> = ["Launched Fri Mar 26", "21 days early", "Was Fri Apr 23"]
  expect verdict(tab, 2) == launch and verdict(tab, 3)[0] == "Wed May 12"
  expect tab.texts(css(".ledger tbody tr:nth-child(2) > :not(:first-child)"))
    == ["10", "0", "0", "0", "0", "0", "10"]
  pick_from_menu(tab, "Carry forward…")
  expect tab.texts(css("form .project > :last-child"))
    == ["Savings Pots", "Instant Payments", "Joint Accounts"]
  tab.click("Cancel")
  tab.click("Edit Card Freeze")
  tab.type("Name", "Card Lock")
  tab.click("Save")
  expect verdict(tab, 2) == launch
  tab.click("Edit Card Lock")
  tab.type("Build days", "2.5")
  tab.type("Test days", "5")
  tab.click("Save")
  expect verdict(tab, 2)[0] == "Fri Apr 23" and tab.count(css(".slip")) == 0
}

test "a plan can be carried past its end, but not to its first week or with a bad figure" {
  tab = open_plan(barely_begun_plan())
  pick_from_menu(tab, "Carry forward…")
  for day in ["2027-03-07", "2027-02-22", ""] {
    choose_day(tab, day)
    tab.click("Save")
    expect tab.texts(css("form [role=alert]")) == ["Choose a date after the plan’s first week."]
  }

  choose_day(tab, "2027-03-15")
  for typed in ["-1", "2.55", "9999.1", "lots", ""] {
    tab.type("Build days left in Alpha", typed)
    tab.click("Save")
    expect saved_plan(tab) == barely_begun_plan() and previews(tab).is_empty()
  }

  expect tab.texts(css("form [role=alert]")) == ["Enter 0 to 9999 days for each stage."]
  tab.type("Test days left in Alpha", "-1")
  choose_day(tab, "2027-04-12")
  expect figures(tab, "Alpha") == "0.0 7.5 0.0" and leaving(tab) == "1 cell"
  tab.click("Save")
  expect saved_paint(tab) == [". . . . . . . ."]
  expect finishes(tab) == ["No finish date", "7.5 days short"]
  expect tab.is_visible("With one more builder, it would finish on Wed Apr 21")
}

test "Carry forward's Download saves the plan as it stands, and Cancel or Escape changes nothing" {
  tab = open_plan(worked_plan())
  pick_from_menu(tab, "Carry forward…")
  tab.type("Test days left in Beta", "1")
  tab.click(role(:button, "Download"))
  expect json.try_decode<Plan>(tab.downloads()[0].text()) == worked_plan()
  expect tab.count(css("form")) == 1
  if each(true, false) { tab.click("Cancel") } else { tab.press("escape") }
  expect tab.count(css("form")) == 0 and saved_plan(tab) == worked_plan()
}
