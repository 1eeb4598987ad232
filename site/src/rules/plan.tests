import ./fixtures { hire, paint_of, plan_needing, with_practice }
import ./person { max_practice }

fn small_plan() -> Plan {
  var plan = plan_needing([(5, 5, 5), (0, 2.5, 0)])
  hire(edit plan, "Ann", [:design], "1 12 2 off . 1")
  plan
}

test "removing a project takes away its paint, and nobody knows the next one with its id" {
  var plan = small_plan()
  plan.remove_project(2)
  expect paint_of(plan, 0) == "1 1 . off . 1 . ."
  expect plan.unused_project_id() == 2 and not plan.rows[0].person.knows.has(2)
}

test "changing a person keeps their paint" {
  var plan = small_plan()
  plan.put_person(Person { ..plan.rows[0].person, name: "Anna" })
  expect plan.rows.map(row => row.person.name) == ["Anna"]
  expect paint_of(plan, 0) == "1 12 2 off . 1 . ."
}

test "paint that a shorter plan dropped doesn't come back" {
  var plan = small_plan()
  start = plan.start
  plan.set_calendar(start, 1)
  plan.set_calendar(start, 3)
  expect paint_of(plan, 0) == "1 12 . . . ."
}

test "a saved plan reads back, unless it breaks a rule" {
  text = json.encode(small_plan())
  expect json.try_decode<Plan>(text) == small_plan()
  expect json.try_decode<Plan>(text.replace(`"weeks":4`, `"weeks":5`)) is none
  expect json.try_decode<Plan>(text.replace(`"projects":[2]`, `"projects":[7]`)) is none
  expect json.try_decode<Plan>(text.replace(`"projects":[2]`, `"projects":[2,2]`)) is none
}

test "a saved plan is refused if it repeats an id, or has a number out of range" {
  var plan = plan_needing([(5, 5, 5), (0, 2.5, 0)])
  hire(edit plan, "Ann", [:design], "")
  hire(edit plan, "Bo", [:build], "")
  (good, bad) = each(
    (`"id":2,"name":"Beta"`, `"id":1,"name":"Beta"`),
    (`"id":2,"name":"Bo"`, `"id":1,"name":"Bo"`),
    (`"switching_cost":20`, `"switching_cost":60`),
    (`"build":1200`, `"build":4799521`),
    (`"build":1200`, `"build":0`),
    (`"test":0}`, `"test":0},"launched":"2027-02-26"`),
  )
  expect json.try_decode<Plan>(json.encode(plan)) == plan
  expect json.try_decode<Plan>(json.encode(plan).replace(good, bad)) is none
}

test "practice outlasts other changes, and goes with its project or its person" {
  var plan = with_practice(small_plan(), [(1, 1200), (2, 600)]) else panic("it's a valid plan")
  plan.put_person(Person { ..copy plan.rows[0].person, name: "Anna" })
  plan.set_veterans(1, [])
  plan.set_calendar(copy plan.start, 1)
  plan.remove_project(2)
  expect [1, 2].map(id => plan.rows[0].practice_on(id)) == [1200, 0]
  plan.remove_person(1)
  hire(edit plan, "Bo", [:build], "")
  expect plan.rows[0].practice.is_empty()
}

test "a saved plan is refused if its practice is out of range, or has no project" {
  expect with_practice(small_plan(), [each((1, -1), (1, max_practice + 1), (3, 1200))]) is none
}
