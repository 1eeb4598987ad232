// One person's half week.
import json { Json }
import ./work { Minutes, minutes_a_cell }

pub const max_projects_a_cell = 3

pub type ProjectId = Int

// A cell is free, or time off, or divided equally among its projects. They're kept in order of
// their ids, so that none is there twice and neighboring cells draw them in the same order.
pub type Cell { pub readonly projects: List<ProjectId> = [], pub readonly is_off: Bool = false }
  claim @projects.size <= max_projects_a_cell and (@projects.is_empty() or not @is_off)
  claim every at in 1..@projects.size { @projects[at - 1] < @projects[at] }

pub Cell is Json { omits_defaults = true }

// What a brush does to each cell that it touches.
pub type Dab = fill(ProjectId) | split(ProjectId) | time_off | erase

pub fn Cell.new() -> Cell { Cell {} }

pub fn Cell.is_painted(self) -> Bool { not @projects.is_empty() }

pub fn Cell.is_free(self) -> Bool {
  claim result == (@projects.size == 0 and not @is_off)

  not @is_painted() and not @is_off
}

// How much of the half week is given to a project.
pub fn Cell.share(self, project: ProjectId) -> Minutes {
  claim if @projects.has(project) { result * @projects.size == minutes_a_cell } else { result == 0 }

  if not @projects.has(project) { return 0 }
  minutes_a_cell / @projects.size
}

pub fn Cell.dabbed(self, dab: Dab) -> Cell {
  // Only its own brush gives someone time off, and only the eraser takes it away.
  claim result.is_off == (dab == :time_off or (@is_off and dab != :erase))

  // Splitting never pushes a project out.
  claim if dab is :split(_) {
    every id in @projects { result.projects.has(id) }
  }

  claim every id in result.projects { @projects.has(id) or dab == :fill(id) or dab == :split(id) }
  claim match dab {
    :erase | :time_off => result.projects.is_empty()
    :fill(id) => @is_off or result.projects == [id]
    :split(id) => @is_off or @projects.size == 3 or result.projects.has(id)
  }

  match dab {
    :erase => Cell {}
    :time_off => Cell { is_off: true }
    :fill(project) => if @is_off { self } else { Cell { projects: [project] } }
    :split(project) => @split_with(project)
  }
}

fn Cell.split_with(self, project: ProjectId) -> Cell {
  if @is_off or @projects.has(project) or @projects.size == max_projects_a_cell { return self }
  var projects = @projects
  projects.insert(@projects.find_where(id => id > project) else @projects.size, project)
  Cell { projects }
}

pub fn Cell.without(self, project: ProjectId) -> Cell {
  claim result.is_off == @is_off
  claim @projects.has(project) or result == self
  claim every id: ProjectId {
    result.projects.has(id) == (@projects.has(id) and id != project)
  }

  var projects = @projects
  if projects.find(project) is some(at) { _ = projects.remove(at) }
  Cell { projects, is_off: @is_off }
}
