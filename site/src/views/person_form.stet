import unicode
import widgets/toasts
import ../document
import ../rules/cell { ProjectId }
import ../rules/person { Person, Row }
import ../rules/work { Skill }
import ../words
import ./forms { FormDialog, Tick, Ticks }

pub view PersonForm(person: Person?) {
  var name: Text = person?.name else ""
  var skills: List<Skill> = person?.skills else []
  var knows: List<ProjectId> = person?.knows else []

  fn save() {
    id = person?.id else document.plan.unused_person_id()
    changed = Person {
      id,
      name: unicode.trim(@name),
      skills: @skills.sorted_by(it => Int(it)),
      knows: @knows,
    }

    document.change(plan => plan.put_person(changed))
  }

  <FormDialog
    title={if person is none { "New person" } else { "Edit person" }}
    problem={problem_with(@name, @skills)}
    on.save={save()}
  >
    view extra_button() {
      if person is some(existing) {
        <button type="button" class="ghost danger" on.click={remove(existing)}>"Remove"</button>
      }
    }
    <label>"Name" <input autofocus autocomplete="off" value={edit @name}/></label>
    <Ticks legend="Skills" hint="Their time counts only toward these stages.">
      for skill in Skill.all {
        <Tick item={skill} ticked={edit @skills}>{skill.label}</Tick>
      }
    </Ticks>
    if not document.plan.projects.is_empty() {
      <Ticks
        legend="Projects they already know"
        hint="On any other, they start slowly while they learn."
      >
        for project in document.plan.projects {
          <Tick item={project.id} ticked={edit @knows}>{project.name}</Tick>
        }
      </Ticks>
    }
    if document.plan.rows.first_where(it => it.person.id == person?.id) is some(row) {
      <CarriedPractice row={row} knows={@knows}/>
    }
  </FormDialog>
}

view CarriedPractice(row: Row, knows: [ProjectId]) {
  practiced =
    document.plan.projects.filter(it => row.practice_on(it.id) > 0 and not knows.has(it.id))

  if not practiced.is_empty() {
    <fieldset class="practice">
      <legend>"Carried from earlier weeks"</legend>
      for project in practiced {
        <small>"{words.days(row.practice_on(project.id))} of practice on {project.name}"</small>
      }
    </fieldset>
  }
}

fn problem_with(name: Str, skills: [Skill]) -> Text? {
  if unicode.trim(name).is_empty() { return "Give them a name." }
  if skills.is_empty() { return "Tick at least one skill." }
  none
}

fn remove(person: Person) {
  document.change(plan => plan.remove_person(person.id))
  toasts.show("{person.name} was removed. Undo brings them back.")
}
