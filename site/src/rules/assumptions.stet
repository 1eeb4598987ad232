// What divided attention and being new to a project cost.
import json { Json }
import ./cell { max_projects_a_cell }
import ./definition { at_newcomers_pace }
import ./work { Minutes, minutes_a_cell }

pub type SwitchingCost = Int where 0 <= it <= 40
pub type StartingPace = Int where 10 <= it <= 100
pub type LearningWeeks = Int where 0 <= it <= 8

pub data Assumptions is Json {
  // The percent of a half week that's lost for each project after the first.
  switching_cost: SwitchingCost = 20,
  // A newcomer's first half week, as a percent of full pace.
  starting_pace: StartingPace = 40,
  // How long a newcomer has to work on a project, full time, to reach full pace.
  learning_weeks: LearningWeeks = 2,
}

// What's left of a project's share of a half week, after switching among this many projects.
pub fn Assumptions.after_switching(self, share: Minutes, project_count: Int) -> Minutes {
  require 1 <= project_count <= max_projects_a_cell
  claim result <= share
  claim if project_count == 1 { result == share }

  share * (100 - @switching_cost * (project_count - 1)) / 100
}

// What a newcomer gets done in `focused` minutes, having already worked on the project for
// `practice`. Their pace climbs in a straight line.
pub fn Assumptions.after_learning(self, focused: Minutes, practice: Minutes) -> Minutes {
  claim result == at_newcomers_pace(self, focused, practice)
  claim result <= focused
  claim if practice >= @learning_weeks * 2 * minutes_a_cell { result == focused }

  ramp = @learning_weeks * 2 * minutes_a_cell
  if practice >= ramp { return focused }

  // The loss is rounded up, so that a cell in which someone learns never looks wholly wasted.
  focused - (focused * (100 - @starting_pace) * (ramp - practice)).ceil_div(100 * ramp)
}

test "a second project costs a fifth of the time, and a third costs two fifths" {
  usual = Assumptions {}
  expect usual.after_switching(600, 2) == 480
  expect usual.after_switching(400, 3) == 240
}

test "a newcomer's pace climbs from 40% to 100% in two weeks" {
  usual = Assumptions {}
  paces = List.filled_by(6, half => usual.after_learning(100, half * minutes_a_cell))
  expect paces == [40, 55, 70, 85, 100, 100]
}
