// The figures and ticks that the form for carrying forward keeps for each week.
import random
import test_tabs { BrowserTab, css, open_tab }
import ../pages { open_plan, pick_from_menu, saved_plan, verdict, worked_plan }
import ../rules/carry { carried_to }
import ../rules/estimate { Days }
import ../rules/fixtures { date, days_of, hire, plan_needing }
import ../rules/plan { Plan }
import ./carry_helpers {
  begin_carry, choose_day, figures, lane_names, previews, save_carry, to_clear,
}

with test_tabs

const pots = "Savings Pots Launched Wed Apr 7"
const alpha = "Alpha Launched Wed Mar 3"

// Types over the date's day, a key at a time, so the field passes through another date on its way.
fn type_day(tab: BrowserTab, digits: Str) {
  tab.focus("Download")
  tab.press_in(css("input[type=date]"), "right")
  for digit in digits.chars { tab.press("{digit}") }
}

// Alpha launched on Wed Mar 3, and Bo builds 5 of Beta's days a week. The plan starts on March 8.
fn plan_under_way() -> Plan {
  var plan = plan_needing([(0, 2.5, 0), (0, 20, 5)])
  hire(edit plan, "Bo", [:build], "1 . 2 2 2 2 2 2")
  carried_to(plan, date("2027-03-08"))
}

// What the form should hold for one week of `plan_under_way`. A blank figure is none.
data Sheet { building: Int?, clears_alpha: Bool }

fn Sheet.figure(self) -> Text { @building.map(days => "{days}.0") else "" }

// The weeks of March 15, 22 and 29. In the first, Alpha is too recent to be listed.
const untouched: List<Sheet> = [
  Sheet { building: 15, clears_alpha: false },
  Sheet { building: 10, clears_alpha: true },
  Sheet { building: 5, clears_alpha: true },
]

test "an untouched week has the forecast's figures, and another day of a week has that week's" {
  tab = open_plan(worked_plan())
  pick_from_menu(tab, "Carry forward…")
  tab.type("Test days left in Beta", "9999")
  choose_day(tab, "2027-03-14")
  expect figures(tab, "Beta") == "0.0 10.0 9999.0"
  choose_day(tab, "2027-03-15")
  expect figures(tab, "Beta") == "0.0 8.0 3.0"
  tab.type("Design days left in Beta", "9999")
  tab.click("Save")
  expect saved_plan(tab).projects.map(it => it.need) == [days_of(0, 2, 2), days_of(9999, 8, 3)]
}

test "a correction outlasts typing another day of its week" {
  set_time_limit(120s)
  tab = open_tab("/")
  begin_carry(tab, "2027-04-12")
  expect figures(tab, "Card Freeze") == "0.0 0.0 4.0"
  tab.type("Test days left in Card Freeze", "20")
  type_day(tab, "14")
  expect tab.value(css("input[type=date]")) == "2027-04-14"
  expect figures(tab, "Card Freeze") == "0.0 0.0 20.0"
  expect previews(tab)[2..4] == ["No finish date", "16 days short"]
  tab.click("Save")
  expect verdict(tab, 2)[..2] == ["No finish date", "16 days short"]
}

test "an unticked launch outlasts typing another day of its week" {
  set_time_limit(120s)
  tab = open_tab("/")
  save_carry(tab, "2027-04-12")
  begin_carry(tab, "2027-05-10")
  tab.click(pots)
  type_day(tab, "12")
  expect tab.value(css("input[type=date]")) == "2027-05-12"
  expect to_clear(tab) == [(pots, false)]
  tab.click("Save")
  expect lane_names(tab) == ["Savings Pots", "Card Freeze", "Instant Payments", "Joint Accounts"]
}

test "a correction waits in its own week, isn't saved with another, and goes with the form" {
  set_time_limit(120s)
  tab = open_tab("/")
  begin_carry(tab, "2027-04-12")
  tab.type("Test days left in Card Freeze", "20")
  choose_day(tab, "2027-04-19")
  expect figures(tab, "Card Freeze") == "0.0 0.0 2.0" and previews(tab)[2] == "Fri Apr 23"
  choose_day(tab, "2027-04-13")
  expect figures(tab, "Card Freeze") == "0.0 0.0 20.0"
  choose_day(tab, "2027-04-19")
  tab.click("Save")
  expect verdict(tab, 2)[0] == "Fri Apr 23"
  tab.click("Undo")
  begin_carry(tab, "2027-04-12")
  expect figures(tab, "Card Freeze") == "0.0 0.0 4.0"
}

test "a figure that's refused comes back blank, and never shows in another week" {
  tab = open_plan(worked_plan())
  begin_carry(tab, "2027-03-08")
  tab.type("Test days left in Beta", "lots")
  choose_day(tab, "2027-03-15")
  tab.type("Test days left in Beta", "-1")
  choose_day(tab, "2027-03-08")
  expect tab.value("Test days left in Beta") == ""
  tab.click("Save")
  expect tab.texts(css("form [role=alert]")) == ["Enter 0 to 9999 days for each stage."]
}

// A run in Chromium takes seconds, so a few seeds stand in for a test's usual 200 inputs.
test "each week shows what was last entered for it, by any route, and only the last is saved" {
  set_time_limit(120s)
  var dice = random.new(each(0..8))
  tab = open_plan(plan_under_way())
  pick_from_menu(tab, "Carry forward…")
  var sheets = untouched, week = 0
  for _ in 0..16 {
    match dice.below(10) {
      0 | 1 => choose_day(tab, "")
      2 | 3 => choose_day(tab, "2027-03-09")
      4 => {
        tab.press("escape")
        pick_from_menu(tab, "Carry forward…")
        sheets = untouched
      }
      else => {}
    }

    day = dice.below(17)
    choose_day(tab, "2027-03-{15 + day}")
    week = day / 7
    edit sheet = sheets[week]
    expect figures(tab, "Beta") == "0.0 {sheet.figure()} 5.0"
    expect to_clear(tab) == if week == 0 { [] } else { [(alpha, sheet.clears_alpha)] }
    if dice.below(2) == 0 {
      sheet.building = if dice.below(4) == 0 { none } else { 1 + dice.below(99) }
      tab.type("Build days left in Beta", sheet.figure())
    }

    if week > 0 and dice.below(2) == 0 {
      sheet.clears_alpha = not sheet.clears_alpha
      tab.click(alpha)
    }
  }

  tab.click("Save")
  saved = saved_plan(tab)
  if sheets[week].building is some(days) {
    expect saved.start == date("2027-03-{15 + week * 7}")
    expect saved.project(2)?.need == days_of(0, Days.units(days * 10), 5)
    expect (saved.project(1) is none) == sheets[week].clears_alpha
  } else {
    expect saved == plan_under_way()
  }
}
