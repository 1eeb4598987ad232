import json
import test_tabs { BrowserTab, css, open_tab, role }
import ../pages {
  cell_at, drop_file, open_file, open_plan, pick_from_menu, saved_plan, worked_plan,
}
import ../rules/fixtures { date, hire, plan_needing }
import ../rules/plan { Plan }
import ../rules/sample { sample_plan }

with test_tabs

type Way = empty | sample | file

const question = "dialog:has(#at-stake)"

fn filed_plan() -> Plan { plan_needing([(1, 2, 3)]) }

fn try_replacing(tab: BrowserTab, way: Way) {
  match way {
    :empty => pick_from_menu(tab, "Start an empty plan")
    :sample => pick_from_menu(tab, "Start from the sample")
    :file => open_file(tab, json.encode(filed_plan()))
  }
}

// How many people and projects each way's plan has.
table size_after(way: Way) -> (Int, Int) {
  :empty  => (0, 0)
  :sample => (7, 4)
  :file   => (0, 1)
}

fn saved_size(tab: BrowserTab) -> (Int, Int) {
  plan = saved_plan(tab)
  (plan.rows.size, plan.projects.size)
}

fn asks_about(tab: BrowserTab, contents: Str) -> Bool {
  tab.texts(css("#at-stake")).any(text => text.starts_with("It has {contents}."))
}

test "a changed sample can be downloaded, kept through a reload, replaced and brought back" {
  tab = open_tab("/")
  tab.click("Erase")
  tab.click(cell_at(0, 0))
  mine = saved_plan(tab)
  expect mine.painted_cells() == 85 and mine.rows[0].cells[0].is_free()

  try_replacing(tab, :empty)
  tab.click(css("dialog button", text: "Download"))
  expect tab.downloads().map(it => json.try_decode<Plan>(it.body.utf8_lossy())) == [some(mine)]
  expect asks_about(tab, "7 people and 4 projects")
  tab.press("escape")
  tab.reload()
  expect saved_plan(tab) == mine

  try_replacing(tab, :empty)
  tab.click("Replace")
  expect saved_size(tab) == (0, 0) and tab.is_visible("Started over. Undo brings your plan back.")
  tab.click("Undo")
  expect saved_plan(tab) == mine
  tab.click("Redo")
  try_replacing(tab, :sample)
  expect tab.count(css("dialog")) == 0 and saved_plan(tab).painted_cells() == 86
}

test "each way to replace a plan asks first, focused on Cancel, and Replace is one step to undo" {
  set_time_limit(120s)
  way = each(Way.empty, Way.sample, Way.file)
  tab = open_plan(worked_plan())
  try_replacing(tab, way)
  expect asks_about(tab, "3 people and 2 projects") and saved_plan(tab) == worked_plan()
  expect tab.texts(css("dialog button")) == ["Download", "Cancel", "Replace"]
  expect tab.is_focused("Cancel")
  tab.click("Replace")
  expect saved_size(tab) == size_after(way) and tab.count(css("dialog")) == 0
  tab.click("Undo")
  expect saved_plan(tab) == worked_plan() and tab.is_disabled("Undo")
}

// Enter presses Cancel, which has the focus.
test "backing out of replacing a plan changes nothing, and leaves Undo and Redo as they were" {
  set_time_limit(120s)
  tab = open_plan(worked_plan())
  tab.click(cell_at(2, 0))
  tab.click("Undo")
  for way in Way.all {
    for key in ["enter", "escape"] {
      try_replacing(tab, way)
      expect tab.count(css(question)) == 1
      tab.press(key)
      expect tab.count(css("dialog")) == 0 and saved_plan(tab) == worked_plan()
      expect tab.is_disabled("Undo") and not tab.is_disabled("Redo")
      expect tab.is_focused("Plan")
    }
  }
}

test "a plan with just one person or one project isn't replaced without asking" {
  set_time_limit(120s)
  var staffed = plan_needing([])
  hire(edit staffed, "Dee", [:design], "", knows: [])
  (plan, contents) = each(
    (staffed, "1 person and 0 projects"),
    (plan_needing([(9, 9, 9)]), "0 people and 1 project"),
  )
  tab = open_plan(plan)
  try_replacing(tab, each(Way.empty, Way.sample, Way.file))
  expect asks_about(tab, contents) and saved_plan(tab) == plan
}

test "a plan with neither people nor projects is replaced with no question" {
  way = each(Way.empty, Way.sample, Way.file)
  tab = open_plan(plan_needing([]))
  try_replacing(tab, way)
  expect tab.count(css("dialog")) == 0
  expect saved_size(tab) == size_after(way) and saved_plan(tab) != plan_needing([])
}

test "replacing a plan with the same one brings no question, and no step to undo" {
  way = each(Way.sample, Way.file)
  tab = if way == :sample { open_tab("/") } else { open_plan(filed_plan()) }
  try_replacing(tab, way)
  expect tab.count(css("dialog")) == 0 and tab.is_disabled("Undo")
}

test "a damaged file is refused with no question" {
  tab = open_plan(worked_plan())
  open_file(tab, `{"weeks":99}`)
  expect tab.is_visible("That file isn’t a plan from this page, so nothing has changed.")
  expect tab.count(css(question)) == 0 and saved_plan(tab) == worked_plan()
}

test "if another tab paints one cell, the question closes and nothing is replaced" {
  set_time_limit(120s)
  tab = open_plan(worked_plan())
  other = open_tab("/")
  try_replacing(tab, each(Way.empty, Way.sample, Way.file))
  expect tab.count(css(question)) == 1
  other.click(cell_at(2, 0))
  var theirs = worked_plan()
  theirs.dab(2, 0, :fill(1))
  expect tab.count(css("dialog")) == 0 and saved_plan(tab) == theirs
}

test "a blank plan that another tab fills while a file is being chosen is asked about" {
  tab = open_plan(plan_needing([]))
  pick_from_menu(tab, "Open a file…")
  tab.store(:local, "plan", json.encode(worked_plan()))
  drop_file(tab, json.encode(filed_plan()))
  expect asks_about(tab, "3 people and 2 projects") and saved_plan(tab) == worked_plan()
}

const promise = "200 changes"

test "the question and the help give Undo's limit, and the sample comes back from just that far" {
  set_time_limit(240s)
  tab = open_tab("/")
  try_replacing(tab, :empty)
  expect tab.has_text(css("#at-stake"), promise)
  for button in ["Replace", "How it works"] { tab.click(button) }
  expect tab.has_text(css(".help"), promise)
  tab.press("escape")
  tab.click("Add person")
  tab.type("Name", "Ada")
  tab.click(role(:checkbox, "Design"))
  tab.press_in("Name", "enter")
  tab.focus(css("#grid"))
  for _ in 0..99 {
    for key in ["t", "space", "e", "space"] { tab.press(key) }
  }

  for _ in 0..199 { tab.press("ctrl+z") }
  expect saved_size(tab) == (0, 0)
  tab.click("Undo")
  expect saved_plan(tab) == sample_plan(date("2027-03-01")) and tab.is_disabled("Undo")
}

// For each paragraph on show that speaks of Undo, the number of changes that it gives.
fn promised_steps(tab: BrowserTab) -> List<Int?> {
  tab.texts(css("dialog p", showing: "Undo")).map(text => {
    (lead, _) = text.cut_text(" changes")
    (try lead.cut_last(' ').1).to_int()
  })
}

test "wherever the help or the question promises Undo, it says just how far that goes" {
  set_time_limit(240s)
  tab = open_plan(worked_plan())
  try_replacing(tab, :empty)
  in_question = promised_steps(tab)
  for key in ["escape", "?"] { tab.press(key) }
  in_help = promised_steps(tab)
  tab.press("escape")
  tab.focus(css("#grid"))
  for _ in 0..105 {
    for key in ["t", "space", "e", "space"] { tab.press(key) }
  }

  var steps = 0
  while not tab.is_disabled("Undo") {
    tab.press("ctrl+z")
    steps += 1
  }

  expect in_question == [steps]
  expect not in_help.is_empty() and in_help.all(it => it == steps)
}
