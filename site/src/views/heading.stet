import icons { Icon }
import ../document
import ../rules/calendar
import ../words

// The top line of a part of the board, with its button to add a row and the date of each week.
pub view Heading(title: Str, add_label: Str, trail: Str, on.add) {
  <div class="line heading">
    <div class="lead">
      <h2>{title}</h2>
      <button class="ghost small" aria-label={add_label} on.click={on.add()}>
        <Icon name={icons.plus}/><span class="wide-only">"Add"</span>
      </button>
    </div>
    <div class="axis" aria-hidden="true" style.--weeks={document.plan.weeks}>
      for week in 0..document.plan.weeks {
        monday = calendar.week_start(document.plan.start, week)
        <span style.--week={week}><time>{words.short_date(monday)}</time></span>
      }
    </div>
    <div class="trail">{trail}</div>
  </div>
}
