import ../document
import ../rules/calendar { PlanDate, Weeks }
import ./forms { FormDialog }

pub view CalendarForm() {
  var start: PlanDate? = document.plan.start
  var weeks: Weeks? = document.plan.weeks

  live problem: Text? = if @start is none or @weeks is none {
    "Enter a date, and from 1 to 52 weeks."
  } else {
    none
  }

  live dropped = @weeks.map(it => document.plan.used_cells_after(it)) else 0

  fn save() {
    (some(first_day), some(length)) = (@start, @weeks) else return
    document.change(plan => plan.set_calendar(first_day, length))
  }

  <FormDialog title="Start and length" problem={@problem} on.save={save()}>
    <label>
      "Starts in the week of"
      <input type="date" value={edit @start}/>
      <small>"Paint and time off move with the start. Target dates don’t."</small>
    </label>
    <label>"Weeks" <input inputmode="numeric" value={edit @weeks}/></label>
    if @dropped > 0 {
      <p class="warning" role="status">
        "That drops {@dropped.with_noun("cell", "cells")} of paint or time off."
      </p>
    }
  </FormDialog>
}
