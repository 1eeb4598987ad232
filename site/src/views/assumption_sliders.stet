import icons { Icon }
import widgets/menus
import ../document
import ../rules/assumptions { Assumptions }

pub view AssumptionsButton() {
  <menus.Popover class="ghost" popup_label="Assumptions">
    view label() { <Icon name={icons.sliders_horizontal}/>"Assumptions" }
    <Sliders now={document.plan.assumptions}/>
  </menus.Popover>
}

view Sliders(now: Assumptions) {
  task begin_visit { document.end_adjusting() }

  <div class="stack">
    <label>
      <span>"Lost to each extra project" <b>"{now.switching_cost}%"</b></span>
      <input
        type="range"
        aria-label="Lost to each extra project"
        min="0"
        max="40"
        step="5"
        value={now.switching_cost}
        on.input={document.assume(Assumptions { ..now, switching_cost: value })}
      />
    </label>
    <label>
      <span>"A newcomer’s starting pace" <b>"{now.starting_pace}%"</b></span>
      <input
        type="range"
        aria-label="A newcomer’s starting pace"
        min="10"
        max="100"
        step="5"
        value={now.starting_pace}
        on.input={document.assume(Assumptions { ..now, starting_pace: value })}
      />
    </label>
    <label>
      <span>"Time to reach full pace" <b>{now.learning_weeks.with_noun("week", "weeks")}</b></span>
      <input
        type="range"
        aria-label="Time to reach full pace"
        min="0"
        max="8"
        value={now.learning_weeks}
        on.input={document.assume(Assumptions { ..now, learning_weeks: value })}
      />
    </label>
    <button class="small" on.click={document.change(plan => plan.set_assumptions(Assumptions {}))}>
      "Use the usual values"
    </button>
  </div>
}
