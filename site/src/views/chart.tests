import test_tabs { css }
import ../pages { landscape, open_plan, print_on, upright, worked_plan }
import ../rules/calendar { Weeks }
import ../rules/fixtures { date, hire, plan_needing }
import ../rules/plan { Plan }
import ../rules/project { Project }

with test_tabs

// Alpha finishes on Wednesday, March 3.
fn plan_due(target: Str, weeks: Weeks = 4) -> Plan {
  var plan = plan_needing([(0, 2.5, 0)], weeks: weeks)
  hire(edit plan, "Bo", [:build], "1")
  plan.put_project(Project { ..copy plan.projects[0], target: date(target) })
  plan
}

test "a burndown falls only where work is done" {
  tab = open_plan(worked_plan())
  expect tab.attribute(css("#lane-2 .chart > svg polyline"), "points")
    == "0,0.0 1,0.0 2,0.0 3,7.7 4,15.4 5,15.4 6,15.4 7,15.4 8,15.4"
}

test "stages, the launch and the target line up with the grid's cells" {
  var plan = worked_plan()
  alpha = Project { ..plan.projects[0], target: date("2027-03-19") }
  plan.put_project(alpha)
  tab = open_plan(plan)
  edges = tab.bounding_boxes(css(".person:first-child .cell")).map(box => box.x)
  stages = tab.bounding_boxes(css("#lane-1 .stage"))
  flag = tab.bounding_box(css(".flag"))
  marks = stages.map(box => box.x)
    + [stages[2].x + stages[2].width, flag.x + flag.width / 2.0, tab.bounding_box(css(".target")).x]
  expect marks.filter_map(x => edges.find_where(edge => (edge - x).abs() < 2.0))
    == [0, 2, 5, 7, 7, 6]
  expect tab.texts(css("#lane-1 .stage")) == ["Design", "Build", "Test"]
  expect tab.texts(css(".stage.holdup")) == ["Build", "Build"]
}

test "a target is drawn just if it's in the grid's weeks, and has a margin either way" {
  (target, margin, label) = each(
    ("2027-02-28", "3 days late", ""),
    ("2027-03-01", "2 days late", "Target Mar 1"),
    ("2027-03-28", "25 days early", "Target Mar 28"),
    ("2027-03-29", "26 days early", ""),
  )
  tab = open_plan(plan_due(target))
  expect tab.texts(css(".headline > *")) == ["Wed Mar 3", margin]
  expect tab.texts(css(".target")) == if label.is_empty() { [] } else { [label] }
}

test "a target on the plan's last Sunday is at the chart's right edge" {
  tab = open_plan(plan_due("2027-03-28"))
  chart = tab.bounding_box(css(".chart"))
  expect (tab.bounding_box(css(".target")).x - (chart.x + chart.width)).abs() < 2.0
}

test "a target's label is on its right for two weeks on the screen, and half the plan in print" {
  (target, sides) = each(
    ("2027-03-11", [true, true]),
    ("2027-03-12", [false, true]),
    ("2027-04-08", [false, true]),
    ("2027-04-09", [false, false]),
  )
  tab = open_plan(plan_due(target, weeks: 12))
  for at, is_on_right in sides {
    if at == 1 { print_on(tab, landscape) }
    (line, label) = (tab.bounding_box(css(".target")), tab.bounding_box(css(".target span")))
    expect (label.x > line.x) == is_on_right
  }
}

test "a printed target's date lies within its chart, wherever the target is" {
  set_time_limit(120s)
  weeks = each(52, 17, 2)
  var plan = plan_needing([], weeks: weeks)
  alpha = plan_needing([(1, 1, 1)]).projects[0]
  for week in 0..weeks {
    friday = plan.start.plus_days(week * 7 + 4)
    plan.put_project(Project { ..copy alpha, id: week + 1, target: friday })
  }

  tab = open_plan(plan)
  for paper in [upright, landscape] {
    print_on(tab, paper)
    chart = tab.bounding_box(css("#lane-1 .chart"))
    labels = tab.bounding_boxes(css(".target span"))
    expect labels.size == weeks
    expect labels.all(it => chart.x <= it.x and it.x + it.width <= chart.x + chart.width)
  }
}
