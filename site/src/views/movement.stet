// How far the latest change moved a launch.
import ../document
import ../painter
import ../rules/forecast { Outlook, predict }
import ../words

live baseline = if painter.is_stroking {
  document.plan
} else {
  document.previous else document.plan
}

live earlier = predict(@baseline).outlooks

// The project's outlook before the latest change, unless that change moved or replaced the plan.
pub fn earlier_outlook(outlook: Outlook) -> Outlook? {
  if @baseline.start != document.plan.start { return none }
  (id, name) = (outlook.project.id, outlook.project.name)
  @earlier.first_where(it => it.project.id == id and it.project.name == name)
}

pub fn earlier_finish(outlook: Outlook) -> Size? { earlier_outlook(outlook)?.ending.half() }

pub view Movement(outlook: Outlook) {
  (some(was), some(now)) = (earlier_finish(outlook), outlook.ending.half()) else return

  if now < was {
    <span class="moved success">"{words.weeks(was - now)} sooner"</span>
  } else if now > was {
    <span class="moved danger">"{words.weeks(now - was)} later"</span>
  }
}
