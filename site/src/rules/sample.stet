// The plan that a first visit opens with. It has some of each kind of trouble to put right.
import ./calendar { PlanDate }
import ./cell { Dab, ProjectId }
import ./estimate { Days, Estimate }
import ./person { Person }
import ./plan { Plan }
import ./project { Project }
import ./work { Skill }

const pots = 1
const freeze = 2
const payments = 3
const joint = 4

pub fn sample_plan(start: PlanDate) -> Plan {
  var plan = Plan(start, 12)
  add_project(edit plan, pots, "Savings Pots", (7.5, 25, 7.5), due_in_week: 6)
  add_project(edit plan, freeze, "Card Freeze", (7.5, 15, 5), due_in_week: 7)
  add_project(edit plan, payments, "Instant Payments", (10, 40, 12.5), due_in_week: 11)
  add_project(edit plan, joint, "Joint Accounts", (10, 25, 5), due_in_week: 12)

  add_person(edit plan, "Maya Okafor", [:design], knows: [pots, payments])
  paint(edit plan, [(0, 3, :fill(pots)), (3, 8, :fill(payments)), (8, 14, :fill(joint))])

  add_person(edit plan, "Jonas Lind", [:design, :build], knows: [joint])
  paint(edit plan, [(0, 8, :fill(freeze)), (8, 10, :time_off), (11, 18, :fill(joint))])

  add_person(edit plan, "Priya Raman", [:build], knows: [pots, payments])
  paint(edit plan, [(1, 8, :fill(pots)), (8, 16, :fill(payments))])

  add_person(edit plan, "Tomás Vega", [:build], knows: [pots, freeze, payments])
  paint(edit plan, [(3, 8, :fill(pots)), (8, 16, :fill(payments)), (8, 11, :split(freeze))])

  add_person(edit plan, "Wen Zhao", [:build], knows: [])
  paint(edit plan, [(10, 16, :fill(payments)), (16, 20, :fill(joint))])

  add_person(edit plan, "Aisha Bello", [:build, :test], knows: [freeze, joint])
  paint(edit plan, [(2, 7, :fill(freeze)), (12, 16, :time_off)])

  add_person(edit plan, "Callum Reid", [:test], knows: [pots, freeze, payments])
  paint(edit plan, [(7, 11, :fill(pots)), (11, 21, :fill(payments)), (11, 16, :split(freeze))])

  plan
}

fn add_project(
  edit plan: Plan,
  id: ProjectId,
  name: Str,
  days: (Days, Days, Days),
  due_in_week: Int,
) {
  (design, build, testing) = days
  need = Estimate { design, build, test: testing }.work()
  friday = plan.start.monday().plus_days(due_in_week * 7 - 3)
  color = plan.least_used_color()
  plan.put_project(Project { id, name, color, need, target: friday })
}

fn add_person(edit plan: Plan, name: Str, skills: [Skill], knows: [ProjectId]) {
  plan.put_person(Person { id: plan.unused_person_id(), name, skills, knows })
}

// Paints the newest row. Each run goes from one half week up to another.
fn paint(edit plan: Plan, runs: [(Size, Size, Dab)]) {
  row = plan.rows.size - 1
  for (first, end, dab) in runs {
    for half in first..end { plan.dab(row, half, dab) }
  }
}
