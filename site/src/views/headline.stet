// A project's finish or shortfall, as its lane and the form for carrying forward both give it.
import time { Date }
import ../rules/ending { Ending }
import ../words

pub view Headline(ending: Ending, target: Date?) {
  <p class="headline">
    match ending {
      :launched(date) => <strong>"Launched {words.weekday_date(date)}"</strong>
      :finishes(_, date) => <strong>{words.weekday_date(date)}</strong>
      :falls_short(left) => {
        <strong class="danger">"No finish date"</strong>
        <span class="badge danger">"{words.days_left(left.total())} short"</span>
      }
    }
    if ending.date() is some(finish) and target is some(due) {
      <Margin finish={finish} target={due}/>
    }
  </p>
}

view Margin(finish: Date, target: Date) {
  late = time.days_between(target, finish)

  if late > 0 {
    <span class="badge warning">"{late.with_noun("day", "days")} late"</span>
  } else if late < 0 {
    <span class="badge success">"{late.abs().with_noun("day", "days")} early"</span>
  } else {
    <span class="badge success">"On target"</span>
  }
}
