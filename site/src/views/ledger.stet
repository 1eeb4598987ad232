// Where all the painted time went, by project.
import fields
import extra/data_table { column }
import ../rules/account { Account }
import ../rules/forecast { Forecast, Outlook }
import ../rules/work { Minutes, minutes_a_cell }
import ../words
import ./paint { Fill, Tag }
import ./remedy_buttons { FreeButton }

// The table sorts by these fields. `at` is the project's place in the forecast.
data Entry {
  at: Size,
  name: Text,
  painted: Minutes,
  productive: Minutes,
  learning: Minutes,
  switching: Minutes,
  waiting: Minutes,
  unskilled: Minutes,
  spare: Minutes,
}

Entry is fields.Fields

pub view Ledger(forecast: Forecast) {
  live entries = List.filled_by(forecast.outlooks.size, at => entry_for(at, forecast.outlooks[at]))
  live columns = [
    column("name", "Project"),
    column("painted", "Days painted"),
    column("productive", "Productive"),
    column("learning", "Learning"),
    column("switching", "Switching"),
    column("waiting", "Waiting"),
    column("unskilled", "Wrong skill"),
    column("spare", "Not needed"),
  ]
  live table = data_table.table(@entries, entry => "{entry.at}", @columns)

  <section class="ledger">
    <header><h2>"Where the painted time goes"</h2><FreeButton forecast={forecast}/></header>
    <Totals account={forecast.account()}/>
    <data_table.Table table={@table} label="Days by project" empty="There are no projects yet.">
      view cell(entry, field) {
        outlook = forecast.outlooks.get(entry.at) else return
        if field == "name" {
          <ProjectBar outlook={outlook}/>
        } else {
          {words.day_count(entry.minutes(field))}
        }
      }
    </data_table.Table>
    if @entries.size > 10 { <data_table.Footer table={@table}/> }
    <small class="muted">
      "Days are rounded to a tenth, so they may add up a little over or under."
    </small>
  </section>
}

view Totals(account: Account) {
  percents = account.percents() else return

  <dl class="stats">
    <Total
      label="Painted"
      minutes={account.total()}
      note={(account.total() / minutes_a_cell).with_noun("cell", "cells")}
    />
    <Total
      label="Productive"
      minutes={account.productive}
      note="{percents.productive}% burns down the work"
    />
    <Total
      label="Overhead"
      minutes={account.overhead()}
      note="{percents.overhead}% is learning or switching"
    />
    <Total
      label="Wasted"
      minutes={account.wasted()}
      note="{percents.wasted}% is waiting, wrong skill or not needed"
    />
  </dl>
}

view Total(label: Str, minutes: Minutes, note: Str) {
  <div><dt>{label}</dt><dd>{words.days(minutes)}</dd><dd>{note}</dd></div>
}

view ProjectBar(outlook: Outlook) {
  <span class="project paint-{outlook.project.color.name}">
    <Tag project={outlook.project}/>
    <span class="title">{outlook.project.name}</span>
    <Fill class="meter" account={outlook.burndown.account()}/>
  </span>
}

fn entry_for(at: Size, outlook: Outlook) -> Entry {
  spent = outlook.burndown.account()
  Account { productive, learning, switching, waiting, unskilled, spare } = spent
  (name, painted) = (outlook.project.name, spent.total())
  Entry { at, name, painted, productive, learning, switching, waiting, unskilled, spare }
}

fn Entry.minutes(self, field: Str) -> Minutes {
  match field {
    "painted" => @painted
    "productive" => @productive
    "learning" => @learning
    "switching" => @switching
    "waiting" => @waiting
    "unskilled" => @unskilled
    "spare" => @spare
    else => panic("the ledger has no such column")
  }
}
