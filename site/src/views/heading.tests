import test_tabs { BrowserTab, css }
import ../pages { open_plan }
import ../rules/fixtures { date }
import ../rules/plan { Plan, Weeks }
import ../rules/sample { sample_plan }

with test_tabs

// The width of A4 in pixels, inside margins of a centimeter.
const upright = 718
const landscape = 1047

const over_grid = css(".heading:first-child .axis span")

fn sample_of(weeks: Weeks) -> Plan {
  var plan = sample_plan(date("2027-03-01"))
  plan.set_calendar(copy plan.start, weeks)
  plan
}

fn print_on(tab: BrowserTab, paper: Int) {
  tab.resize(paper, 800)
  tab.set_printing(true)
}

test "the printed sample has at least four dates from Mar 1, and none is cut short" {
  set_time_limit(120s)
  weeks = each(17, 12, 52)
  tab = open_plan(sample_of(weeks))
  expect tab.texts(over_grid).size == weeks and not tab.overflows_horizontally(over_grid)
  for paper in [landscape, upright] {
    print_on(tab, paper)
    dates = tab.texts(over_grid)
    expect dates[0] == "Mar 1" and dates.size >= 4
    expect not tab.overflows_horizontally(css(".axis span"))
  }
}
