// A project's work as the forms show it and take it, in tenths of a day.
import ./work { Minutes, Skill, Work, minutes_a_day, minutes_a_tenth, tenths_to_cover }

pub type Days = Decimal(1) where 0 <= it <= 9999, "Enter 0 to 9999 days."

// No stage takes more days than a form can show.
pub type Need = Work where max(it.design, max(it.build, it.test)) <= 9999 * minutes_a_day

pub data Estimate { design: Days, build: Days, test: Days }

pub fn Estimate.at(self, stage: Skill) -> Days {
  match stage {
    :design => @design
    :build => @build
    :test => @test
  }
}

// Each figure is the fewest tenths that would cover its stage.
pub fn estimate_of(need: Need) -> Estimate {
  claim every stage: Skill { is_shown_as(need.at(stage), result.at(stage)) }

  Estimate { design: covering(need.design), build: covering(need.build), test: covering(need.test) }
}

pub spec fn is_shown_as(minutes: Int, figure: Days) -> Bool {
  minutes <= figure.units * 48 < minutes + 48
}

fn covering(minutes: Minutes) -> Days { Days.units(tenths_to_cover(minutes)) }

pub fn Estimate.work(self) -> Need {
  claim every stage: Skill { result.at(stage) == @at(stage).units * 48 }

  Work {
    design: @design.units * minutes_a_tenth,
    build: @build.units * minutes_a_tenth,
    test: @test.units * minutes_a_tenth,
  }
}

// A figure that's saved as it was shown keeps its exact minutes. Rounding it up could move a date.
pub fn revised(need: Need, entered: Estimate) -> Need {
  claim is_revision(result, need, entered)

  typed = entered.work()
  Work {
    design: if entered.design == covering(need.design) { need.design } else { typed.design },
    build: if entered.build == covering(need.build) { need.build } else { typed.build },
    test: if entered.test == covering(need.test) { need.test } else { typed.test },
  }
}

pub spec fn is_revision(now: Work, was: Work, entered: Estimate) -> Bool {
  every stage: Skill {
    (minutes, figure) = (was.at(stage), entered.at(stage))
    now.at(stage) == if is_shown_as(minutes, figure) { minutes } else { figure.units * 48 }
  }
}

// An estimate while it's in a form's fields. A figure that's blank or invalid is none.
pub data TypedDays { design: Days? = none, build: Days? = none, test: Days? = none }

pub fn Estimate.as_typed(self) -> TypedDays {
  TypedDays { design: @design, build: @build, test: @test }
}

pub fn TypedDays.if_complete(self) -> Estimate? {
  Estimate { design: try @design, build: try @build, test: try @test }
}

pub fn TypedDays.with_blanks_as_zero(self) -> Estimate {
  Estimate { design: @design else 0, build: @build else 0, test: @test else 0 }
}

test "only the figures that were changed lose their exact minutes" {
  need = Work { design: 1, build: 3036, test: 3036 }
  expect estimate_of(need) == Estimate { design: 0.1, build: 6.4, test: 6.4 }
  expect revised(need, Estimate { design: 0, build: 6.4, test: 6.3 })
    == Work { design: 0, build: 3036, test: 3024 }
}
