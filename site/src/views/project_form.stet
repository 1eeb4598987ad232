import unicode
import widgets/toasts
import ../document
import ../painter
import ../rules/calendar { PlanDate }
import ../rules/estimate { Estimate, TypedDays, estimate_of }
import ../rules/person { PersonId }
import ../rules/project { Color, Project }
import ./forms { FormDialog, Tick, Ticks }

pub view ProjectForm(project: Project?) {
  var name: Text = project?.name else ""
  var color: Color = project?.color else document.plan.least_used_color()
  var days = project.map(it => estimate_of(it.need).as_typed()) else TypedDays {}
  var target: PlanDate? = project?.target
  var veterans: List<PersonId> = project.map(it => document.plan.veterans_of(it.id)) else []

  fn save() {
    entered = @days.with_blanks_as_zero()
    base = match project {
      some(existing) => existing.revised(entered, document.plan.start)
      none => Project {
        id: document.plan.unused_project_id(),
        name: "",
        color: @color,
        need: entered.work(),
      }
    }

    changed = Project { ..base, name: unicode.trim(@name), color: @color, target: @target }
    document.change(plan => {
      plan.put_project(changed)
      plan.set_veterans(changed.id, @veterans)
    })

    if project is none { painter.choose(:project(changed.id)) }
  }

  <FormDialog
    title={if project is none { "New project" } else { "Edit project" }}
    problem={problem_with(@name, @days.with_blanks_as_zero(), project?.launched is not none)}
    on.save={save()}
  >
    view extra_button() {
      if project is some(existing) {
        <button type="button" class="ghost danger" on.click={remove(existing)}>"Remove"</button>
      }
    }
    <label>"Name" <input autofocus autocomplete="off" value={edit @name}/></label>
    <fieldset>
      <div class="needs">
        <label>
          "Design days" <input inputmode="decimal" placeholder="0" value={edit @days.design}/>
        </label>
        <label>
          "Build days" <input inputmode="decimal" placeholder="0" value={edit @days.build}/>
        </label>
        <label>
          "Test days" <input inputmode="decimal" placeholder="0" value={edit @days.test}/>
        </label>
      </div>
      <small class="muted">"Count days of one person at full pace. A cell is 2.5 of them."</small>
    </fieldset>
    <label>"Target date (optional)" <input type="date" value={edit @target}/></label>
    if not document.plan.rows.is_empty() {
      <Ticks legend="People who already know it" hint="Anyone else starts slowly while they learn.">
        for row in document.plan.rows key row.person.id {
          <Tick item={row.person.id} ticked={edit @veterans}>{row.person.name}</Tick>
        }
      </Ticks>
    }
    <Colors chosen={edit @color}/>
  </FormDialog>
}

view Colors(edit chosen: Color) {
  <fieldset>
    <legend>"Color"</legend>
    <div class="colors">
      for color in Color.all {
        <input
          type="radio"
          name="color"
          class="paint-{color.name}"
          aria-label={color.name}
          checked={@chosen == color}
          on.change={@chosen = color}
        />
      }
    </div>
  </fieldset>
}

fn problem_with(name: Str, entered: Estimate, has_launched: Bool) -> Text? {
  if unicode.trim(name).is_empty() { return "Give the project a name." }
  if not has_launched and entered.work().total() == 0 {
    return "Enter some days for at least one stage."
  }

  none
}

fn remove(project: Project) {
  document.change(plan => plan.remove_project(project.id))
  toasts.show("{project.name} and its paint were removed. Undo brings them back.")
}
