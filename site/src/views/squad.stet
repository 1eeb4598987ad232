// The grid of people and half weeks.
import avatar { Avatar }
import icons { Icon }
import extra/data_table/cells { move_for }
import ../dialogs
import ../document
import ../painter
import ../rules/account { Account }
import ../rules/cell { Cell }
import ../rules/forecast { Forecast, Share }
import ../rules/person { Person, Row }
import ./heading { Heading }
import ./legend { Legend }
import ./paint { Fill }
import ./today_marks { TodayLine }
import ../words

live half_weeks =
  List.filled_by(document.plan.halves(), half => words.half_week(document.plan.start, half))

pub view Squad(forecast: Forecast) {
  <Heading
    title="Squad"
    add_label="Add person"
    trail="Share of painted time that counts"
    on.add={dialogs.open(:person(none))}
  />
  if document.plan.rows.is_empty() {
    <p class="nothing-yet">
      "Nobody is in the squad yet. Add a person, and they’ll get a row to paint."
    </p>
  }
  <div
    id="grid"
    role="grid"
    aria-label="People and half weeks"
    aria-activedescendant="cell-{painter.cursor.line}-{painter.cursor.column}"
    tabindex="0"
    class.can-paint={painter.brush != :inspect}
    on.keydown={if event.target_is_self { press_key(event) }}
    on.keyup={if event.target_is_self and event.key == "Tab" { reveal_cursor() }}
    on.focus={painter.set_focused(true)}
    on.blur={painter.set_focused(false)}
  >
    for at, row in painter.preview.rows key row.person.id {
      <div class="line person" role="row">
        <div class="lead" role="rowheader"><Name person={row.person}/></div>
        <Track at={at} row={row} cells={forecast.cells[at]}/>
        <div class="trail" role="gridcell"><Yield account={forecast.row_account(at)}/></div>
      </div>
    }
  </div>
  <div class="line total">
    <div class="lead">"Whole squad"</div>
    <Legend/>
    <div class="trail"><Yield account={forecast.account()}/></div>
  </div>
}

fn press_key(event: KeyEvent) {
  match event.key {
    // A key that closed a dialog may still be down when the focus comes back here.
    " " | "Enter" => if not event.repeat { painter.paint_at_cursor() }
    "Escape" => painter.cancel_stroke()
    else => {
      move = move_for(event.key, event.ctrl or event.meta, false) else return
      painter.move_cursor(move, event.shift)
    }
  }

  event.prevent_default()
  reveal_cursor()
}

fn reveal_cursor() {
  Window.scroll_into_view("cell-{painter.cursor.line}-{painter.cursor.column}")
}

view Name(person: Person) {
  <button
    class="plain name"
    aria-label="Edit {person.name}"
    on.click={dialogs.open(:person(person))}
  >
    <Avatar name={person.name}/>
    <span class="name-words">
      <strong>{person.name}</strong>
      <small>{person.skills.map(skill => skill.label).join(" + ")}</small>
    </span>
    <Icon name={icons.pencil}/>
  </button>
}

view Track(at: Size, row: Row, cells: [List<Share>]) {
  // This is worked out for each row, so that a move of the cursor redraws only the rows it touches.
  live cursor_half: Size? = if painter.shown_cursor is some(spot) and spot.line == at {
    spot.column
  } else {
    none
  }

  <div
    class="track"
    role="presentation"
    on.pointerenter={painter.set_hovered(true)}
    on.pointerleave={painter.set_hovered(false)}
    on.pointerdown={painter.press(event, at)}
    on.pointermove={
      painter.follow(event, at)
      if painter.is_stroking { reveal_cursor() }
    }
    on.pointerup={painter.release(event)}
    on.pointercancel={painter.cancel_stroke()}
  >
    for half, shares in cells key half {
      cell = row.cells[half]
      begins_run = half == 0 or row.cells[half - 1] != cell
      <div
        id="cell-{at}-{half}"
        class="cell"
        class.cursor={@cursor_half == half}
        class.crowded={shares.size > 2}
        class.begins={begins_run}
        class.ends={row.cells.get(half + 1) != cell}
        role="gridcell"
        aria-label="{@half_weeks[half]}: {contents(cell, shares)}"
      >
        if cell.is_off {
          <span class="band off">
            if begins_run { <b>"Off"</b> }
          </span>
        }
        for share in shares key share.project.id { <Band share={share} is_labeled={begins_run}/> }
      </div>
    }
    <TodayLine/>
  </div>
}

fn contents(cell: Cell, shares: [Share]) -> Text {
  if cell.is_painted() { return shares.map(share => share.project.name).join(" and ") }
  if cell.is_off { "time off" } else { "free" }
}

view Band(share: Share, is_labeled: Bool) {
  <span class="band paint-{share.project.color.name}">
    <Fill class="level" account={share.account}/>
    if is_labeled { <b>{words.initials(share.project.name)}</b> }
  </span>
}

view Yield(account: Account) {
  if account.percents() is some(percents) {
    <Fill class="meter" account={account}/>
    <span class="percent">"{percents.productive}%"</span>
  } else {
    <span class="muted">"Nothing painted"</span>
  }
}
