// A project's burndown, on the same time axis as the grid.
import icons { Icon }
import ../document
import ../rules/burndown { Burndown, Span }
import ../rules/calendar { PlanDate }
import ../rules/forecast { Outlook }
import ../rules/work { Work }
import ../words
import ./movement { earlier_finish }
import ./today_marks { TodayLine }

// On the screen a half week has a least width, so a target's label always fits in this many.
const label_halves = 4.0

pub view Chart(outlook: Outlook) {
  burndown = outlook.burndown
  halves = burndown.steps.size

  <div class="chart">
    <svg
      viewBox="0 0 {halves} 100"
      preserveAspectRatio="none"
      role="img"
      aria-label={description(outlook)}
    >
      for span in burndown.spans() {
        edge = top_edge(burndown, span)
        <polygon
          class.holdup={span.stage == outlook.holdup?.skill}
          points="{span.first},100 {edge} {span.end},100"
        />
        <polyline points={edge}/>
      }
    </svg>
    <TodayLine/>
    for span in burndown.spans() {
      is_holdup = span.stage == outlook.holdup?.skill
      <div class="stage" class.holdup={is_holdup} style.--from={span.first} style.--to={span.end}>
        <span>
          if is_holdup { <Icon name={icons.hourglass}/> }
          <span class="word">{span.stage.label}</span>
        </span>
      </div>
    }
    if outlook.project.target is some(target) { <Target date={target}/> }
    if earlier_finish(outlook) is some(was) and outlook.ending.half() != was {
      <span class="flag former" style.--from={was + 1}></span>
    }
    if outlook.ending.half() is some(finish) {
      <span class="flag" style.--from={finish + 1}><Icon name={icons.rocket}/></span>
    }
  </div>
}

// The label is to the left of its line, unless it might not fit there. On paper a week may be only
// a few pixels wide, so there it takes the side that has more room.
view Target(date: PlanDate) {
  at = calendar.position(document.plan.start, date)
  halves = F64(document.plan.halves())

  if 0.0 < at <= halves {
    <div
      class="target"
      class.label-right-on-screen={at < label_halves}
      class.label-right-in-print={at < halves / 2.0}
      style.--from={at}
    >
      <span>"Target {words.short_date(date)}"</span>
    </div>
  }
}

// The work that's left at each edge of a span's half weeks, as SVG points.
fn top_edge(burndown: Burndown, span: Span) -> Text {
  var points = point(span.first, burndown.steps[span.first].before, burndown.need)
  for half in span.first..span.end {
    points.add(" {point(half + 1, burndown.steps[half].after, burndown.need)}")
  }

  points
}

// In SVG, y runs downward, so it's the percent of the work that's done.
fn point(x: Int, left: Work, need: Work) -> Text {
  "{x},{(100.0 - 100.0 * F64(left.total()) / F64(need.total())).to_fixed(1)}"
}

fn description(outlook: Outlook) -> Text {
  need = words.days_left(outlook.burndown.need.total())
  left = words.days_left(outlook.burndown.shortfall.total())
  "The work left in {outlook.project.name} goes from {need} to {left}"
}
