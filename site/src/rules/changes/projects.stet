// Adding, editing and removing projects.
part of plan

// Replaces the project that has this id, or else adds it.
pub fn Plan.put_project(edit self, project: Project) {
  claim identical(self, Plan { ..old self, projects: @projects })
  claim every at, was in old @projects {
    @projects.get(at) == if was.id == project.id { project } else { was }
  }

  spec is_new = every was in old @projects { was.id != project.id }
  claim if is_new {
    @projects == old @projects + [project]
  } else {
    @projects.size == old @projects.size
  }

  match @projects.find_where(it => it.id == project.id) {
    some(at) => @projects[at] = project
    none => @projects.push(project)
  }
}

pub fn Plan.remove_project(edit self, id: ProjectId) {
  claim identical(self, Plan { ..old self, projects: @projects, rows: @rows })
  claim if every was in old @projects { was.id != id } { identical(self, old self) }
  claim every at, was in old @projects {
    if was.id == id {
      @projects == (old @projects).without(at) and lose_only(id, old @rows, @rows)
    }
  }

  at = @projects.find_where(it => it.id == id) else return
  @rows = @rows.map(row => row.without(id))
  _ = @projects.remove(at)
}

pub spec fn lose_only(project: ProjectId, before: [Row], after: [Row]) -> Bool {
  after.size == before.size and every at, was in before { loses_only(project, was, after[at]) }
}
