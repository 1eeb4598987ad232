import test_tabs { css, open_tab }

with test_tabs

test "the first visit shows a launch that's early, one that's late and one that's short" {
  tab = open_tab("/")
  expect tab.texts(css(".lane .badge"))
    == ["2 days early", "7 days late", "2 days early", "11.3 days short"]
}

test "on a phone the weeks scroll, while the page and the finish dates stay put" {
  tab = open_tab("/")
  tab.resize(390, 800)
  tab.scroll_by(css(".total"), 300.0, 0.0)
  expect tab.bounding_box(css("#cell-0-0")).x < 0.0
  expect not tab.overflows_horizontally(css("html, .brushes"))
  expect tab.bounding_boxes(css(".verdict")).all(box => box.x > 0.0 and box.x + box.width < 390.0)
}
