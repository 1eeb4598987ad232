// The three stages of a project, and how much work each has left.
//
// Time is counted in whole minutes, so that sums are exact and rounding never loses any.
import json { Json }

pub const minutes_a_day = 480
pub const minutes_a_tenth = 48
pub const minutes_a_cell = 1200  // Half of a five-day week.

pub type Minutes = Int where it >= 0

// Work that's left is always shown as the fewest tenths of a day that would cover it.
pub fn tenths_to_cover(minutes: Minutes) -> Int {
  claim minutes <= result * 48 < minutes + 48

  minutes.ceil_div(minutes_a_tenth)
}

// Each stage takes the skill of the same name, and they're listed in the order that they're done.
pub table Skill | label: Str | activity: Str | worker: Str {
  design        | "Design"   | "design"      | "designer"
  build         | "Build"    | "building"    | "builder"
  test          | "Test"     | "testing"     | "tester"
}

pub Skill is Json

pub data Work is Json { design: Minutes, build: Minutes, test: Minutes }

pub fn Work.at(self, stage: Skill) -> Minutes {
  match stage {
    :design => @design
    :build => @build
    :test => @test
  }
}

pub fn Work.total(self) -> Minutes { @design + @build + @test }

// The total as claims use it, where it can't overflow.
pub spec fn amount(work: Work) -> Int { work.design + work.build + work.test }

// The part of the work that has to be done before this stage.
pub spec fn work_before(stage: Skill, work: Work) -> Work {
  match stage {
    :design => Work { design: 0, build: 0, test: 0 }
    :build => Work { ..work, build: 0, test: 0 }
    :test => Work { ..work, test: 0 }
  }
}

// The one stage that can be worked on. A stage that needs no work is passed over.
pub fn Work.open_stage(self) -> Skill? {
  claim (result is none) == (amount(self) == 0)
  claim if result is some(open) {
    @at(open) > 0 and every stage: Skill { Int(stage) >= Int(open) or @at(stage) == 0 }
  }

  if @design > 0 { return :design }
  if @build > 0 { return :build }
  if @test > 0 { return :test }
  none
}

pub fn Work.less(self, stage: Skill, done: Minutes) -> Work {
  require done <= @at(stage)
  claim result.at(stage) == @at(stage) - done
  claim every other: Skill { other == stage or result.at(other) == @at(other) }

  match stage {
    :design => Work { ..self, design: @design - done }
    :build => Work { ..self, build: @build - done }
    :test => Work { ..self, test: @test - done }
  }
}

expect Work { design: 1, build: 5, test: 5 }.open_stage() == :design
expect Work { design: 0, build: 0, test: 5 }.open_stage() == :test
expect Work { design: 0, build: 0, test: 5 }.less(:test, 5).open_stage() is none
