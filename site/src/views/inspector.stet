// Says in words where the time in the cursor's cell went.
import ../painter
import ../rules/account { Account }
import ../rules/forecast { Forecast, Share }
import ../words
import ./paint { Tag }

pub view Inspector(forecast: Forecast) {
  cursor = painter.shown_cursor else return
  (at, half) = (cursor.line, cursor.column)
  row = painter.preview.rows.get(at) else return
  shares = forecast.cells[at][half]

  <div class="inspector" role="status">
    <p>
      <strong>{row.person.name}</strong><span>{words.half_week(painter.preview.start, half)}</span>
    </p>
    for share in shares key share.project.id {
      <div class="share">
        <Tag project={share.project}/>
        <p><strong>{share.project.name}</strong><span>{explanation(share)}</span></p>
      </div>
    }
    if shares.is_empty() {
      <div class="share">
        <p>
          <span>
            if row.cells[half].is_off { "Time off" } else { "Free" }
          </span>
        </p>
      </div>
    }
  </div>
}

fn explanation(share: Share) -> Text {
  account = share.account
  wasted = "{words.hours(account.wasted())} wasted"
  stage = share.left.open_stage() else return "{wasted}, as the project is already finished"
  if account.waiting > 0 {
    return "{wasted}, waiting on {words.days_left(share.left.at(stage))} of {stage.activity}"
  }

  if account.unskilled > 0 {
    return "{wasted}, as none of the work that’s left needs their skills"
  }

  "{stage.label}: {breakdown(account)}"
}

fn breakdown(account: Account) -> Text {
  parts = [
    (account.productive, "productive"),
    (account.learning, "learning"),
    (account.switching, "switching"),
    (account.spare, "not needed"),
  ]
  parts
    .filter(part => part.0 > 0)
    .map(((minutes, label)) => "{words.hours(minutes)} {label}")
    .join(", ")
}
