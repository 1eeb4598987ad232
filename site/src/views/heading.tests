import json
import test_tabs { BrowserTab, css }
import ../pages { landscape, open_plan, print_on, upright }
import ../rules/calendar { Weeks }
import ../rules/fixtures { date, hire, plan_needing }
import ../rules/plan { Plan }
import ../rules/sample { sample_plan }

with test_tabs

const over_grid = css(".heading:first-child .axis span")
const over_charts = css(".heading:not(:first-child) .axis span")

fn sample_of(weeks: Weeks) -> Plan {
  var plan = sample_plan(date("2027-03-01"))
  plan.set_calendar(copy plan.start, weeks)
  plan
}

fn dates_in(tab: BrowserTab, heading: Str) -> List<Text> {
  tab.texts(heading).filter(text => not text.is_empty())
}

const months = ["Jan", "Feb", "Mar", "Apr", "May", "Jun", "Jul", "Aug", "Sep", "Oct", "Nov", "Dec"]

fn monday_of(week: Int) -> Text {
  monday = date("2027-03-01").plus_days(week * 7) else panic("that's within a year")
  "{months[monday.month - 1]} {monday.day}"
}

// The week that each date begins over, by the grid's own cells.
fn dated_weeks(tab: BrowserTab, heading: Str, weeks: Weeks) -> List<Int> {
  track = tab.bounding_box(css(".track"))
  week_width = track.width / F64(weeks)
  boxes = tab.bounding_boxes(heading).filter(box => box.width > 0.0)
  dated =
    boxes.map(box => ((box.x - track.x) / week_width + 0.05).floor().to_int_clamped(-1, weeks))
  expect dates_in(tab, heading) == dated.map(week => monday_of(week))
  expect not tab.overflows_horizontally(heading)
  for at, box in boxes {
    limit = boxes.get(at + 1)?.x else (track.x + track.width)
    expect box.x + box.width <= limit + 0.1
  }

  dated
}

test "the printed sample has at least four dates from Mar 1, and none is cut short" {
  set_time_limit(120s)
  weeks = each(17, 12, 52)
  tab = open_plan(sample_of(weeks))
  expect dates_in(tab, over_grid).size == weeks and not tab.overflows_horizontally(over_grid)
  for paper in [landscape, upright] {
    print_on(tab, paper)
    dates = dates_in(tab, over_grid)
    expect dates[0] == "Mar 1" and dates.size >= 4
    expect not tab.overflows_horizontally(css(".axis span"))
  }
}

test "at every length, printed dates are whole, over their own weeks and at even steps" {
  set_time_limit(120s)

  // The last two are upright A4 with margins of an inch, and landscape with none.
  paper = each(upright, landscape, 602, 1123)
  tab = open_plan(plan_needing([]))
  print_on(tab, paper)
  for weeks in 1..=52 {
    var plan = plan_needing([(1, 1, 1)], weeks: weeks)
    hire(edit plan, "Bo", [:build], "")
    tab.store(:local, "plan", json.encode(plan))
    dated = dated_weeks(tab, over_grid, weeks)
    expect dated_weeks(tab, over_charts, weeks) == dated
    step = dated.get(1) else 1
    expect dated == List.filled_by(dated.size, at => at * step)

    // No date is left out that would easily fit, and none needs 50 pixels.
    week_width = tab.bounding_box(css(".track")).width / F64(weeks)
    expect F64(step - 1) * week_width < 50.0 and F64(weeks - dated.size * step) * week_width < 50.0
  }
}
