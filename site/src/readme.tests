// The example in README.md, step by step. If this has to change, so does that.
import test_tabs { BrowserTab, css, open_tab, role }
import ./pages { cell_at, pick_from_menu, saved_paint, textures, verdict }
import ./views/carry_helpers { begin_carry, figures }

with test_tabs

fn set_up_example(tab: BrowserTab) {
  pick_from_menu(tab, "Start an empty plan")
  tab.click("Replace")
  pick_from_menu(tab, "Start and length…")
  tab.type(css("input[type=date]"), "2027-03-01")
  tab.type("Weeks", "4")
  tab.click("Save")
  for (name, skill) in [("Dee", "Design"), ("Bo", "Build"), ("Tess", "Test")] {
    tab.click("Add person")
    tab.type("Name", name)
    tab.click(role(:checkbox, skill))
    tab.click("Save")
  }

  tab.click("Add project")
  tab.type("Name", "Round Ups")
  tab.type("Design days", "5")
  tab.type("Build days", "10")
  tab.type("Test days", "2.5")
  for name in ["Dee", "Bo", "Tess"] { tab.click(role(:checkbox, name)) }
  tab.click("Save")
}

// A row as the example draws it.
fn drawn_row(tab: BrowserTab, row: Int) -> Text {
  marks = List.filled_by(8, half => match textures(tab, "#cell-{row}-{half}").join(" ") {
    "productive 1200" => "###"
    "waiting 1200" => "///"
    "unused 1200" => ":::"
    "" => "___"
    else => "???"
  })

  marks.join(" ")
}

test "README.md's example can be painted, read and carried forward as it's shown" {
  set_time_limit(120s)
  tab = open_tab("/")
  set_up_example(tab)
  expect verdict(tab, 1)[..2] == ["No finish date", "17.5 days short"]
  tab.drag(cell_at(0, 0), cell_at(0, 1))
  tab.drag(cell_at(1, 0), cell_at(1, 5))
  tab.drag(cell_at(2, 4), cell_at(2, 7))
  expect [0, 1, 2].map(row => drawn_row(tab, row)) == [
    "### ### ___ ___ ___ ___ ___ ___",
    "/// /// ### ### ### ### ___ ___",
    "___ ___ ___ ___ /// /// ### :::",
  ]
  expect verdict(tab, 1)
    == ["Wed Mar 24", "Held up by building", "One more builder would save 1 week"]
  tab.hover(cell_at(1, 0))
  expect tab.is_visible("20 h wasted, waiting on 5 days of design")

  begin_carry(tab, "2027-03-15")
  expect figures(tab, "Round Ups") == "0.0 5.0 2.5"
  tab.type("Build days left in Round Ups", "7.5")
  tab.click("Save")
  expect tab.texts(css(".axis span"))[0] == "Mar 15"
  expect verdict(tab, 1)[..3] == ["No finish date", "5 days short", "Was Wed Mar 24"]
  tab.click("Fill the gap in Round Ups")
  expect saved_paint(tab) == [". . . . . . . .", "1 1 1 . . . . .", "1 1 1 1 . . . ."]
  expect verdict(tab, 1)[..2] == ["Fri Mar 26", "Was Wed Mar 24"]
}
