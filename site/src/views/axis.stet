import ../document
import ../rules/calendar
import ../words

// The weeks, along the top of a part of the board.
pub view Axis() {
  <div class="axis" aria-hidden="true">
    for week in 0..document.plan.weeks {
      <span>{words.short_date(calendar.week_start(document.plan.start, week))}</span>
    }
  </div>
}
