// All that the page predicts from a plan. The brief's rules are the claims on `predict`.
import ./account { Account }
import ./burndown {
  Burndown, account_follows, accounts_for, burn_down, follows, is_finish, is_unbroken, opens,
}
import ./cell { Cell, ProjectId }
import ./definition { job_of, left_at }
import ./ending { Ending, ending_from, is_ending_of }
import ./holdup { Holdup, find_holdup, holds_up }
import ./plan { Plan }
import ./project { Project }
import ./step { is_fair, is_too_early }
import ./work { Work, minutes_a_cell }

part proofs/forecast

// Only a project that has launched has no holdup.
pub data Outlook { project: Project, burndown: Burndown, ending: Ending, holdup: Holdup? }

// One project's part of a cell. `left` is that project's work as the half week began.
pub data Share { project: Project, left: Work, account: Account }

// `cells` has each cell's shares, by row and then by half week.
pub data Forecast { outlooks: List<Outlook>, cells: List<List<List<Share>>> }

pub fn predict(plan: Plan) -> Forecast {
  claim never panics
  claim terminates
  claim is_forecast_of(result, plan)

  outlooks = plan.projects.map(project => outlook_for(plan, project))
  cells = List.filled_by(plan.rows.size, row => shares_in_row(plan, outlooks, row))
  Forecast { outlooks, cells }
}

pub spec fn is_forecast_of(forecast: Forecast, plan: Plan) -> Bool {
  are_sound(forecast.outlooks, plan)
    and forecast.cells.size == plan.rows.size
    and every row in 0..plan.rows.size {
      explain_row(forecast.cells[row], plan, forecast.outlooks, row)
    }
}

spec fn are_sound(outlooks: [Outlook], plan: Plan) -> Bool {
  outlooks.size == plan.projects.size and every at in 0..outlooks.size {
    outlooks[at].project == plan.projects[at] and is_sound(outlooks[at], plan)
  }
}

// Work is burned down only by people who have the skill for a stage that's ready, and by just as
// much as the definition says. The ending and the holdup follow from that work.
spec fn is_sound(outlook: Outlook, plan: Plan) -> Bool {
  opaque

  (burndown, job) = (outlook.burndown, job_of(plan, outlook.project))
  burndown.need == outlook.project.need
    and burndown.steps.size == plan.weeks * 2
    and is_unbroken(burndown)
    and accounts_for(burndown, outlook.project.id, plan.rows)
    and follows(burndown, job)
    and is_ending_of(outlook.ending, plan, outlook.project)
    and (outlook.ending is :launched(_) or is_finish(outlook.ending.half(), burndown))
    and (outlook.holdup is none) == (outlook.project.launched is not none)
    and if outlook.holdup is some(holdup) {
      holds_up(holdup, job, plan.weeks * 2) and opens(holdup.skill, burndown.steps)
    }
}

spec fn explain_row(cells: [List<Share>], plan: Plan, outlooks: [Outlook], row: Int) -> Bool {
  cells.size == plan.weeks * 2 and every half in 0..cells.size {
    fill_cell(cells[half], plan.rows[row].cells[half])
      and every share in cells[half] { is_from_burndown(share, outlooks, row, half) }
  }
}

// There's a share for each of the cell's projects, and they add up to the whole half week.
spec fn fill_cell(shares: [Share], cell: Cell) -> Bool {
  shares.size == cell.projects.size
    and (shares.is_empty() or shares.sum(it => it.account.total()) == minutes_a_cell)
    and every at in 0..shares.size { shares[at].project.id == cell.projects[at] }
}

// A cell tells the same story as the burndown that gave its project's date.
spec fn is_from_burndown(share: Share, outlooks: [Outlook], row: Int, half: Int) -> Bool {
  any outlook in outlooks {
    outlook.project == share.project
      and outlook.burndown.steps.get(half) is some(step)
      and share.left == step.before
      and step.accounts.get(row) == share.account
  }
}

fn outlook_for(plan: Plan, project: Project) -> Outlook {
  claim result.project == project and is_sound(result, plan)

  burndown = burn_down(plan, project)
  Outlook {
    project,
    burndown,
    ending: ending_from(plan, project, burndown),
    holdup: if project.launched is none { find_holdup(plan, project, burndown) } else { none },
  }
}

fn shares_in_row(plan: Plan, outlooks: [Outlook], row: Size) -> List<List<Share>> {
  proved require are_sound(outlooks, plan) and row < plan.rows.size
  claim explain_row(result, plan, outlooks, row)

  List.filled_by(plan.halves(), half => shares_in_cell(plan, outlooks, row, half))
}

fn shares_in_cell(plan: Plan, outlooks: [Outlook], row: Size, half: Size) -> List<Share> {
  proved require are_sound(outlooks, plan) and row < plan.rows.size and half < plan.weeks * 2
  claim fill_cell(result, plan.rows[row].cells[half])
  claim every share in result { is_from_burndown(share, outlooks, row, half) }

  cell = plan.rows[row].cells[half]
  shares = cell.projects.map(id => share_of(plan, outlooks, row, half, id))
  proof equal_shares_add_up(shares, cell)
  shares
}

fn share_of(plan: Plan, outlooks: [Outlook], row: Size, half: Size, id: ProjectId) -> Share {
  proved require are_sound(outlooks, plan) and row < plan.rows.size and half < plan.weeks * 2
  proved require plan.rows[row].cells[half].projects.has(id)
  claim result.project.id == id and is_from_burndown(result, outlooks, row, half)
  claim result.account.total() == plan.rows[row].cells[half].share(id)

  at = plan.projects.find_where(it => it.id == id) else panic("all paint has a project")
  step = outlooks[at].burndown.steps[half]
  Share { project: plan.projects[at], left: step.before, account: step.accounts[row] }
}

pub fn Forecast.row_account(self, row: Size) -> Account {
  account.sum(@cells[row].flat_map(shares => shares.map(it => it.account)))
}

pub fn Forecast.account(self) -> Account { account.sum(@outlooks.map(it => it.burndown.account())) }
