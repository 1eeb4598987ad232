// Adding, editing and removing people, and setting what they know and have practiced.
part of plan

// Replaces the person who has this id and keeps their paint, or else adds a blank row.
pub fn Plan.put_person(edit self, person: Person) {
  claim identical(self, Plan { ..old self, rows: @rows })
  claim every at, was in old @rows {
    @rows.get(at) == if was.person.id == person.id { Row { ..was, person } } else { was }
  }

  spec count = old @rows.size
  spec is_new = every was in old @rows { was.person.id != person.id }
  claim @rows.size == if is_new { count + 1 } else { count }
  claim if is_new {
    @rows[count].person == person
      and @rows[count].practice.is_empty()
      and every cell in @rows[count].cells { cell.is_free() }
  }

  match @rows.find_where(row => row.person.id == person.id) {
    some(at) => @rows[at].person = person
    none => @rows.push(Row { person, cells: List.filled(@halves(), Cell()) })
  }
}

pub fn Plan.remove_person(edit self, id: PersonId) {
  claim identical(self, Plan { ..old self, rows: @rows })
  claim if every was in old @rows { was.person.id != id } { identical(self, old self) }
  claim every at, was in old @rows {
    if was.person.id == id { @rows == (old @rows).without(at) }
  }

  at = @rows.find_where(row => row.person.id == id) else return
  _ = @rows.remove(at)
}

// Says that these people know the project, and that everyone else is new to it.
pub fn Plan.set_veterans(edit self, project: ProjectId, veterans: [PersonId]) {
  claim identical(self, Plan { ..old self, rows: @rows }) and @rows.size == old @rows.size
  claim every at, was in old @rows {
    is_marked(project, veterans.has(was.person.id), was, @rows[at])
  }

  for edit row in @rows {
    is_veteran = veterans.has(row.person.id)
    if not is_veteran { row.person.knows.retain(id => id != project) }
    if is_veteran and not row.person.knows.has(project) { row.person.knows.push(project) }
  }
}

// All that changes in the row is whether its person knows this project.
spec fn is_marked(project: ProjectId, is_veteran: Bool, was: Row, now: Row) -> Bool {
  now.cells == was.cells
    and now.practice == was.practice
    and now.person == Person { ..was.person, knows: now.person.knows }
    and every id: ProjectId {
      now.person.knows.has(id) == if id == project { is_veteran } else { was.person.knows.has(id) }
    }
}

// Sets everyone's practice on one project. `minutes` has a figure for each row.
pub fn Plan.set_practice(edit self, project: ProjectId, minutes: [Minutes]) {
  require minutes.size == @rows.size and @projects.any(it => it.id == project)
  claim identical(self, Plan { ..old self, rows: @rows }) and @rows.size == old @rows.size
  claim every at, was in old @rows { has_practiced(project, minutes[at], was, @rows[at]) }

  for at, edit row in @rows { row.practice[project] = minutes[at] }
}

// All that changes in the row is its practice on this project.
spec fn has_practiced(project: ProjectId, minutes: Int, was: Row, now: Row) -> Bool {
  now.person == was.person and now.cells == was.cells and every id: ProjectId {
    now.practice_on(id) == if id == project { minutes } else { was.practice_on(id) }
  }
}
