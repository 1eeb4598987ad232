import test_tabs { css }
import ../pages { landscape, open_plan, print_on, upright, worked_plan }
import ../rules/fixtures { date, plan_needing }
import ../rules/plan { Project }

with test_tabs

test "a burndown falls only where work is done" {
  tab = open_plan(worked_plan())
  expect tab.attribute(css("#lane-2 .chart > svg polyline"), "points")
    == "0,0.0 1,0.0 2,0.0 3,7.7 4,15.4 5,15.4 6,15.4 7,15.4 8,15.4"
}

test "stages, the launch and the target line up with the grid's cells" {
  var plan = worked_plan()
  alpha = Project { ..plan.projects[0], target: date("2027-03-19") }
  plan.put_project(alpha)
  tab = open_plan(plan)
  edges = tab.bounding_boxes(css(".person:first-child .cell")).map(box => box.x)
  stages = tab.bounding_boxes(css("#lane-1 .stage"))
  flag = tab.bounding_box(css(".flag"))
  marks = stages.map(box => box.x)
    + [stages[2].x + stages[2].width, flag.x + flag.width / 2.0, tab.bounding_box(css(".target")).x]
  expect marks.filter_map(x => edges.find_where(edge => (edge - x).abs() < 2.0))
    == [0, 2, 5, 7, 7, 6]
  expect tab.texts(css("#lane-1 .stage")) == ["Design", "Build", "Test"]
  expect tab.texts(css(".stage.holdup")) == ["Build", "Build"]
}

test "a printed target's date lies within its chart, wherever the target is" {
  set_time_limit(120s)
  weeks = each(52, 17, 2)
  var plan = plan_needing([], weeks: weeks)
  alpha = plan_needing([(1, 1, 1)]).projects[0]
  for week in 0..weeks {
    friday = plan.start.plus_days(week * 7 + 4)
    plan.put_project(Project { ..copy alpha, id: week + 1, target: friday })
  }

  tab = open_plan(plan)
  for paper in [upright, landscape] {
    print_on(tab, paper)
    chart = tab.bounding_box(css("#lane-1 .chart"))
    labels = tab.bounding_boxes(css(".target span"))
    expect labels.size == weeks
    expect labels.all(it => chart.x <= it.x and it.x + it.width <= chart.x + chart.width)
  }
}
