import ../document
import ../rules/plan { Plan, PlanDate, Weeks }
import ./forms { FormDialog }

pub view CalendarForm() {
  var start: PlanDate? = document.plan.start
  var weeks: Weeks? = document.plan.weeks

  live problem: Text? = if @start is none or @weeks is none {
    "Enter a date, and from 1 to 52 weeks."
  } else {
    none
  }

  live dropped = @weeks.map(it => cells_dropped(document.plan, it)) else 0

  fn save() {
    (some(first_day), some(length)) = (@start, @weeks) else return
    document.change(plan => plan.set_calendar(first_day, length))
  }

  <FormDialog title="Start and length" problem={@problem} on.save={save()}>
    <label>
      "Starts in the week of"
      <input type="date" value={edit @start}/>
      <small>"Paint and time off move with the start. Target dates don’t."</small>
    </label>
    <label>"Weeks" <input inputmode="numeric" value={edit @weeks}/></label>
    if @dropped > 0 {
      <p class="warning" role="status">
        "That drops {@dropped.with_noun("painted cell", "painted cells")}."
      </p>
    }
  </FormDialog>
}

fn cells_dropped(plan: Plan, weeks: Weeks) -> Int {
  // There's a warning just when something that was entered lies past the new end.
  claim (result > 0) == any row in plan.rows {
    any half, cell in row.cells { half >= weeks * 2 and not cell.is_free() }
  }

  var resized = copy plan
  resized.set_calendar(plan.start, weeks)
  plan.painted_cells() - resized.painted_cells()
}
