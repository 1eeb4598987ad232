// What the tests of carrying forward share: steps in its form, and ways to read the result.
import test_tabs { BrowserTab, css }
import ../pages { pick_from_menu }
import ../rules/work { Skill }

pub fn choose_day(tab: BrowserTab, day: Str) { tab.type(css("input[type=date]"), day) }

pub fn begin_carry(tab: BrowserTab, day: Str) {
  pick_from_menu(tab, "Carry forward…")
  choose_day(tab, day)
}

pub fn save_carry(tab: BrowserTab, day: Str) {
  begin_carry(tab, day)
  tab.click("Save")
}

// A project's three fields, as in "0.0 2.5 5.0".
pub fn figures(tab: BrowserTab, name: Str) -> Text {
  Skill.all.map(stage => tab.value("{stage.label} days left in {name}")).join(" ")
}

pub fn previews(tab: BrowserTab) -> List<Text> { tab.texts(css(".preview .headline > *")) }

// Each launch that the form lists, and whether it's ticked. Only an empty list has no heading.
pub fn to_clear(tab: BrowserTab) -> List<(Text, Bool)> {
  labels = tab.texts(css(".old-launches label"))
  expect tab.is_visible("Clear old launches") == not labels.is_empty()
  labels.map(label => (label, tab.is_checked(label)))
}

// Every lane's finish, shortfall and slip.
pub fn finishes(tab: BrowserTab) -> List<Text> {
  tab.texts(css(".lane :is(.headline strong, .badge.danger, .slip)"))
}

pub fn lane_names(tab: BrowserTab) -> List<Text> { tab.texts(css(".lane .name strong")) }

pub fn page_of(tab: BrowserTab) -> List<Text> { tab.texts(css(".lines, .ledger")) }
