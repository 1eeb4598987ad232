// A lane for each project, with its burndown and when it launches.
import icons { Icon }
import ../dialogs
import ../document
import ../painter
import ../rules/calendar
import ../rules/forecast { Outlook }
import ../rules/holdup { Holdup, Prospect }
import ../rules/project { Project, Remembered }
import ../rules/work { Skill, Work }
import ../words
import ./heading { Heading }
import ./chart { Chart }
import ./headline { Headline }
import ./movement { Movement, earlier_outlook }
import ./paint { Tag }
import ./remedy_buttons { FillButton }

pub view Launches(outlooks: [Outlook]) {
  <Heading
    title="Launches"
    add_label="Add project"
    trail="Predicted finish"
    on.add={dialogs.open(:project(none))}
  />
  if outlooks.is_empty() {
    <p class="nothing-yet">
      "There’s nothing to launch yet. Add a project, and it becomes a brush."
    </p>
  }
  for outlook in outlooks key outlook.project.id {
    project = outlook.project
    <div
      id="lane-{project.id}"
      class="line lane paint-{project.color.name}"
      role="group"
      aria-label="Forecast for {project.name}"
    >
      <div class="lead"><Title project={project}/></div>
      <Chart outlook={outlook}/>
      <div class="trail"><Verdict outlook={outlook}/></div>
    </div>
  }
}

view Title(project: Project) {
  <button
    class="plain name"
    aria-label="Edit {project.name}"
    on.click={dialogs.open(:project(project))}
  >
    <Tag project={project}/>
    <span class="name-words">
      <strong>{project.name}</strong>
      <small>"{words.days_left(project.need.total())} of work"</small>
    </span>
    <Icon name={icons.pencil}/>
  </button>
}

view Verdict(outlook: Outlook) {
  <div class="verdict">
    <Headline ending={outlook.ending} target={outlook.project.target}/>
    if slipped_from(outlook) is some(remembered) {
      <Slip remembered={remembered}/>
    } else if painter.is_stroking
        and earlier_outlook(outlook) is some(was)
        and slipped_from(was) is some(remembered) {
      // The line keeps its room. A page that got shorter could slide the grid under the pointer.
      <div class="unseen"><Slip remembered={remembered}/></div>
    }
    if outlook.holdup is some(holdup) { <Blame outlook={outlook} holdup={holdup}/> }
  </div>
}

// The finish from before the latest carry, if it's not the same now.
fn slipped_from(outlook: Outlook) -> Remembered? {
  remembered = try outlook.project.remembered
  if remembered.finish == outlook.ending.date() { none } else { remembered }
}

view Slip(remembered: Remembered) {
  <p class="slip">
    if remembered.finish is some(date) {
      "Was {words.weekday_date(date)}"
    } else {
      "Had no finish date"
    }
  </p>
}

view Blame(outlook: Outlook, holdup: Holdup) {
  <p class="holdup">
    <span>"Held up by " <b>{holdup.skill.activity}</b></span> if outlook.ending is :falls_short(_) {
      <FillButton project={outlook.project}/>
    }
    <Movement outlook={outlook}/>
  </p>
  <p class="why">{explanation(holdup, outlook.burndown.shortfall)}</p>
  if holdup.prospect is not none {
    <WithOneMore holdup={holdup}/>
  } else if painter.is_stroking and earlier_outlook(outlook)?.holdup is some(was) {
    // This line keeps its room too.
    <div class="unseen"><WithOneMore holdup={was}/></div>
  }
}

view WithOneMore(holdup: Holdup) {
  prospect = holdup.prospect else return

  <p class="prospect">
    "With one more {holdup.skill.worker}, it would {prospect_in_words(prospect)}"
  </p>
}

fn explanation(holdup: Holdup, shortfall: Work) -> Text {
  match holdup.reason {
    :understaffed(halves) => "One more {holdup.skill.worker} would save {words.weeks(halves)}"
    :longest => "It's the longest stage"
    :crowds_out(stage) => "The plan ends before {stage.activity} can start"
    :unfinished => {
      stages = Skill.all.filter(stage => shortfall.at(stage) > 0)
      amounts = stages.map(stage => "{words.day_count_left(shortfall.at(stage))} {stage.name}")
      "Days left: {amounts.join(", ")}"
    }
  }
}

fn prospect_in_words(prospect: Prospect) -> Text {
  match prospect {
    :finishes(half) =>
      "finish on {words.weekday_date(calendar.last_day(document.plan.start, half))}"
    :falls_short(left) => "be {words.days_left(left)} short"
  }
}
