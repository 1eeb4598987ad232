// The grid of people and half weeks.
import avatar { Avatar }
import ../document
import ../rules/account { Account }
import ../rules/forecast { Forecast, Share }
import ../rules/plan { Person, Row }
import ./axis { Axis }
import ./paint { Fill }
import ../words

pub view Squad(forecast: Forecast) {
  <div class="line heading">
    <div class="lead"><h2>"Squad"</h2></div>
    <Axis/>
    <div class="trail">"Share of painted time that counts"</div>
  </div>
  <div id="grid" role="grid" aria-label="People and half weeks">
    for at, row in document.plan.rows key row.person.id {
      <div class="line person" role="row">
        <div class="lead" role="rowheader"><Name person={row.person}/></div>
        <Track at={at} row={row} cells={forecast.cells[at]}/>
        <div class="trail" role="gridcell"><Yield account={forecast.row_account(at)}/></div>
      </div>
    }
  </div>
}

view Name(person: Person) {
  <div class="name">
    <Avatar name={person.name}/>
    <span class="name-words">
      <strong>{person.name}</strong>
      <small>{person.skills.map(skill => skill.label).join(" + ")}</small>
    </span>
  </div>
}

view Track(at: Size, row: Row, cells: [List<Share>]) {
  <div class="track" role="presentation">
    for half, shares in cells key half {
      cell = row.cells[half]
      begins_run = half == 0 or row.cells[half - 1] != cell
      <div
        id="cell-{at}-{half}"
        class="cell"
        class.begins={begins_run}
        class.ends={row.cells.get(half + 1) != cell}
        role="gridcell"
      >
        if cell.is_off {
          <span class="band off">
            if begins_run { <b>"Off"</b> }
          </span>
        }
        for share in shares key share.project.id { <Band share={share} is_labeled={begins_run}/> }
      </div>
    }
  </div>
}

view Band(share: Share, is_labeled: Bool) {
  <span class="band paint-{share.project.color.name}">
    <Fill class="level" account={share.account}/>
    if is_labeled { <b>{words.initials(share.project.name)}</b> }
  </span>
}

view Yield(account: Account) {
  if account.percents() is some(percents) {
    <Fill class="meter" account={account}/>
    <span class="percent">"{percents.productive}%"</span>
  } else {
    <span class="muted">"Nothing painted"</span>
  }
}
