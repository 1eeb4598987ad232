// Where today lies in the plan.
import ../dialogs
import ../document
import ../rules/calendar
import ../today

live weeks_gone = calendar.week_of(document.plan.start, today.date)

pub live is_in_grid = 0 <= @weeks_gone < document.plan.weeks

// This goes inside something that spans the grid's weeks.
pub view TodayLine() {
  if @is_in_grid {
    at = calendar.position(document.plan.start, today.date)
    <span class="today" aria-hidden="true" style.--from={at}></span>
  }
}

pub view AgeNotice() {
  if @weeks_gone > 0 {
    <div class="alert primary age">
      <span role="status">"This plan began {@weeks_gone.with_noun("week", "weeks")} ago"</span>
      <button class="small" on.click={dialogs.open(:carry)}>"Carry it forward…"</button>
    </div>
  }
}
