// Moving the plan on to a later week, with the work that's really left.
import fields
import extra/data_table { column }
import ../document
import ../rules/calendar { PlanDate }
import ../rules/carry { carried_to, correct }
import ../rules/cell { ProjectId }
import ../rules/clearing { clear_launches, launches_still_painted, launches_to_clear }
import ../rules/ending { ending_of }
import ../rules/estimate { TypedDays, estimate_of }
import ../rules/plan { Plan }
import ../rules/project { Project }
import ../rules/work { Skill }
import ../today
import ../words
import ./forms { FormDialog, Tick }
import ./headline { Headline }
import ./paint { Tag }
import ./plan_file

// A project that's under way, and what's in its fields.
data Line { key id: ProjectId, days: TypedDays }

// The figures and the ticks for one week.
data Draft { key week: PlanDate, lines: List<Line>, ticked: List<ProjectId> }

pub view CarryForm() {
  var date = first_choice(document.plan.start)
  live week = week_for(@date)
  live carried = @week.map(monday => carried_to(document.plan, monday))

  // A date passes through other weeks as it's typed, so every week that's been shown keeps its own.
  var drafts: List<Draft> = @carried.map(plan => [draft_for(plan)].list()) else []
  live draft_index = @drafts.find_where(draft => draft.week == @week)

  live problem: Text? = match @draft_index {
    none => "Choose a date after the plan’s first week."
    some(at) if @drafts[at].lines.any(line => line.days.if_complete() is none) =>
      "Enter 0 to 9999 days for each stage."
    else => none
  }

  fn follow_week() {
    if @draft_index is none and @carried is some(plan) { @drafts.push(draft_for(plan)) }
  }

  fn save() {
    var plan = copy @carried else return
    draft = @drafts[@draft_index else return]
    clear_launches(edit plan, document.plan, draft.ticked)
    for line in draft.lines {
      correct(edit plan, line.id, line.days.if_complete() else return)
    }

    document.commit(plan)
  }

  <FormDialog title="Carry forward" problem={@problem} on.save={save()}>
    view extra_button() {
      <button type="button" on.click={plan_file.download()}>"Download"</button>
    }
    <label class="carry-week">
      "Start from the week of"
      <input type="date" value={edit @date} on.input={follow_week()}/>
      <small>
        "Any week after the plan’s first. Paint, time off and targets keep their dates."
      </small>
    </label>
    if @carried is some(plan) and @draft_index is some(at) {
      // Without the key, text that's invalid would stay in its field, over another week's blank.
      <WorkLeft key={plan.start} plan={plan} lines={edit @drafts[at].lines}/>
      <OldLaunches carried={plan} ticked={edit @drafts[at].ticked}/>
      leaving = document.plan.used_cells_before(calendar.week_of(document.plan.start, plan.start))
      <p class="leaving" role="status">
        "{leaving.with_noun("cell", "cells")} of paint or time off will leave the grid. "
        "Download keeps a copy of the plan as it is now."
      </p>
    }
  </FormDialog>
}

// This week, or the plan's second if that's later.
fn first_choice(start: PlanDate) -> PlanDate? {
  week = max(1, calendar.week_of(start, today.read_clock()))
  PlanDate.of(calendar.week_start(start, week))
}

// The Monday of the date's week, if the plan can be carried to it.
fn week_for(date: PlanDate?) -> PlanDate? {
  day = try date
  if calendar.week_of(document.plan.start, day) > 0 { day.monday() } else { none }
}

// The forecast's figures, with every old launch ticked.
fn draft_for(carried: Plan) -> Draft {
  under_way = carried.projects.filter(it => document.plan.project(it.id)?.launched is none)
  lines = under_way.map(it => Line { id: it.id, days: estimate_of(it.need).as_typed() })
  ticked = launches_to_clear(document.plan, carried).map(it => it.id)
  Draft { week: carried.start, lines, ticked }
}

// A row of the table. `at` is its place among the lines.
data Entry { at: Size, name: Text }

Entry is fields.Fields

view WorkLeft(plan: Plan, edit lines: List<Line>) {
  live entries =
    List.filled_by(@lines.size, at => Entry { at, name: plan.project(@lines[at].id)?.name else "" })
  live columns = [column("name", "Project", sortable: false)]
    + Skill.all.map(it => column(it.name, it.label, sortable: false, width: 90, has_data: false))
    + [column("ending", "Finish", sortable: false, width: 260, has_data: false)]
  live table = data_table.table(@entries, entry => "{entry.at}", @columns, is_paged: false)

  <fieldset>
    <legend>"Days of work left on {words.weekday_date(plan.start)}"</legend>
    <data_table.Table table={@table} label="Days of work left" empty="No project is under way.">
      view cell(entry, field) {
        line = @lines.get(entry.at) else return
        project = plan.project(line.id) else return
        if Skill.from_name(field) is some(stage) {
          <DaysField project={project} stage={stage} days={edit @lines[entry.at].days}/>
        } else if field == "name" {
          <span class="project"><Tag project={project}/><span>{project.name}</span></span>
        } else if line.days.if_complete() is some(entered) {
          <Preview plan={plan} project={project.revised(entered, plan.start)}/>
        } else {
          <span class="danger">"Enter 0 to 9999 days, in tenths"</span>
        }
      }
    </data_table.Table>
  </fieldset>
}

// A field can't be tied to a part that's looked up, so each stage names its own.
view DaysField(project: Project, stage: Skill, edit days: TypedDays) {
  name = "{stage.label} days left in {project.name}"

  match stage {
    :design => <input class="days" inputmode="decimal" aria-label={name} value={edit @days.design}/>
    :build => <input class="days" inputmode="decimal" aria-label={name} value={edit @days.build}/>
    :test => <input class="days" inputmode="decimal" aria-label={name} value={edit @days.test}/>
  }
}

view Preview(plan: Plan, project: Project) {
  <div class="preview" role="status" aria-label="Finish of {project.name}">
    <Headline ending={ending_of(plan, project)} target={project.target}/>
  </div>
}

view OldLaunches(carried: Plan, edit ticked: List<ProjectId>) {
  live listed = launches_to_clear(document.plan, carried)

  if not @listed.is_empty() {
    <fieldset class="old-launches">
      <legend>"Clear old launches"</legend>
      for project in @listed {
        launch = project.launched else continue
        <Tick item={project.id} ticked={edit @ticked}>
          <span class="old-launch">
            "{project.name} " <span class="muted">"Launched {words.weekday_date(launch)}"</span>
          </span>
        </Tick>
      }
      <small>"Saving removes these from the plan. Untick one to keep it this time."</small>
    </fieldset>
  }
  for project in launches_still_painted(document.plan, carried) {
    <p class="still-painted">
      "{project.name} won’t be cleared, as it’s still painted in the weeks that stay."
    </p>
  }
}
