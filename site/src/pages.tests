// What the page tests share: plans to open, steps to take, and ways to read the page.
import json
import test_tabs { BrowserTab, css, open_blank_tab }
import ./rules/cell { ProjectId }
import ./rules/estimate { Days }
import ./rules/fixtures { hire, paint_of, plan_needing }
import ./rules/plan { Plan }

// Worked out by hand, in days:
//
//   Half week  0        1        2              3              4             5
//   Dee        design   design   no skill
//   Bo         -        waits    1 + 1 (split)  1 + 1 (split)  2, 0.5 spare
//   Tess (new) -        -        -              -              waits         1, then 1.375 in 6
//
// So Alpha's design ends in half week 1, its building in 4 and its testing in 6, which is
// Wednesday, March 24. Beta gets 2 of its 10 days of building, and none of its 3 of testing.
pub fn worked_plan() -> Plan {
  var plan = plan_needing([(5, 4, 2), (0, 10, 3)])
  hire(edit plan, "Dee", [:design], "1 1 1 . . . . off", knows: [1, 2])
  hire(edit plan, "Bo", [:build], ". 1 12 12 1", knows: [1, 2])
  hire(edit plan, "Tess", [:test], ". . . . 1 1 1", knows: [])
  plan
}

// A plan as the page wrote it when it kept days of work in tenths. It finishes on Wednesday,
// March 3.
pub const older_plan = `{"start":"2027-03-01","weeks":1,`
  + `"assumptions":{"switching_cost":20,"starting_pace":40,"learning_weeks":2},`
  + `"projects":[{"id":1,"name":"Alpha","color":"blue",`
  + `"design_days":0.0,"build_days":2.4,"test_days":0.0,"target":"2027-03-05"}],`
  + `"rows":[{"person":{"id":1,"name":"Bo","skills":["build"],"knows":[1]},`
  + `"cells":[{"projects":[1]},{"is_off":true}]}]}`

// Five weeks, of which Dee's design takes the first four.
pub fn slow_design_plan(build_days: Days, building: Str = "1 1 1 1 1 1 1 1 1 1") -> Plan {
  var plan = plan_needing([(20, build_days, 0)], weeks: 5)
  hire(edit plan, "Dee", [:design], "1 1 1 1 1 1 1 1")
  hire(edit plan, "Bo", [:build], building)
  plan
}

// All the building and testing is painted, but a tenth of a day of design isn't.
pub fn nearly_designed_plan() -> Plan {
  var plan = plan_needing([(5.1, 30, 5)], weeks: 9)
  hire(edit plan, "Dee", [:design], "1 1")
  hire(edit plan, "Bo", [:build], ". ." + " 1".repeat(14))
  hire(edit plan, "Tess", [:test], ". ".repeat(16) + "1 1")
  plan
}

// Bo does the first quarter of Alpha's ten days of building.
pub fn barely_begun_plan() -> Plan {
  var plan = plan_needing([(0, 10, 0)])
  hire(edit plan, "Bo", [:build], "1")
  plan
}

pub fn open_plan(plan: Plan) -> BrowserTab {
  tab = open_blank_tab()
  tab.store(:local, "plan", json.encode(plan))
  tab.visit("/")
  tab
}

pub fn pick_from_menu(tab: BrowserTab, item: Str) {
  tab.click("Plan")
  tab.click(item)
}

// What opens a dialog or a panel, for a test that tries several.
pub type Opener = click(Text) | menu_item(Text)

pub fn open_by(tab: BrowserTab, opener: Opener) {
  match opener {
    :click(target) => tab.click(target)
    :menu_item(item) => pick_from_menu(tab, item)
  }
}

// The dialog for opening a file has to be open.
pub fn drop_file(tab: BrowserTab, text: Str) {
  tab.add_file("plan.json", "application/json", text.bytes)
  tab.drop_files(css(".drop-zone"), ["plan.json"])
}

pub fn open_file(tab: BrowserTab, text: Str) {
  pick_from_menu(tab, "Open a file…")
  drop_file(tab, text)
}

// The width of A4 in pixels, inside margins of a centimeter.
pub const upright = 718
pub const landscape = 1047

pub fn print_on(tab: BrowserTab, paper: Int) {
  tab.resize(paper, 800)
  tab.set_printing(true)
}

pub fn cell_at(row: Int, half: Int) -> Text { css("#cell-{row}-{half}") }

// What a project's lane says, from the top: its finish or shortfall, any slip, and its holdup.
pub fn verdict(tab: BrowserTab, id: ProjectId) -> List<Text> {
  tab.texts(css("#lane-{id} :is(.headline > *, .slip, .holdup > span:has(b), .why, .prospect)"))
}

// The textures that are drawn inside an element, each with the minutes that set its size.
pub fn textures(tab: BrowserTab, selector: Str) -> List<Text> {
  ["productive", "overhead", "waiting", "unused"].filter_map(name => {
    part = css("{selector} .fill .texture-{name}")
    if tab.count(part) == 0 { return none }
    style = try tab.attribute(part, "style")
    "{name} {style.replace("flex-grow:", "").replace(";", "").trim()}"
  })
}

pub fn saved_plan(tab: BrowserTab) -> Plan {
  text = tab.stored(:local, "plan") else panic("no plan is saved")
  json.try_decode<Plan>(text) else panic("the saved plan can't be read")
}

pub fn saved_paint(tab: BrowserTab) -> List<Text> {
  plan = saved_plan(tab)
  List.filled_by(plan.rows.size, row => paint_of(plan, row))
}
