import test_tabs { css }
import ../pages { open_plan, textures, worked_plan }

with test_tabs

test "the ledger accounts for all ten painted cells" {
  tab = open_plan(worked_plan())
  expect tab.texts(css(".stats dt + dd")) == ["25 days", "13 days", "3.6 days", "8.4 days"]
  notes = tab.texts(css(".stats dd + dd")).map(note => note.first_bytes(3).trim())
  expect notes == ["10", "52%", "15%", "33%"]
  expect tab.texts(css(".ledger tbody tr:has(.project)"))
    == ["Al Alpha 22.5 11 2.6 0.5 5 2.5 0.9", "Be Beta 2.5 2 0 0.5 0 0 0"]
  expect textures(tab, ".ledger .paint-orange") == ["productive 960", "overhead 240"]
}

test "sorting the ledger keeps each project with its own figures" {
  tab = open_plan(worked_plan())
  tab.click("Days painted")
  expect tab.texts(css(".ledger tbody tr:has(.project)"))[0] == "Be Beta 2.5 2 0 0.5 0 0 0"
}

test "the ledger's last column isn't cut off on a small laptop" {
  tab = open_plan(worked_plan())
  tab.resize(1024, 768)
  last = tab.bounding_box(css(".ledger thead th:last-child"))
  expect last.x + last.width < 1004.0
}
