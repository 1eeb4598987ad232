// A project, with the work that it needs.
import json { Json }
import time
import ./calendar { PlanDate }
import ./cell { ProjectId }
import ./estimate { Days, Estimate, Need, is_revision }
import ./work { Skill, Work, amount, work_before }

part older_format

pub type Color = blue | orange | green | violet | pink | teal | gold | brown | slate
pub Color is Json

// What the forecast said just before the latest carry.
pub data Remembered is Json { finish: time.Date? = none }

// `need` is the work that's left as the plan begins. A project has launched just if there's none.
pub data Project {
  key id: ProjectId,
  name: Text,
  color: Color,
  need: Need,
  target: PlanDate? = none,
  launched: time.Date? = none,
  remembered: Remembered? = none,
} where (launched is none) == (need.design > 0 or need.build > 0 or need.test > 0)

// With no work left, it launches on `last_day`, unless it already has. Any work reopens it.
pub fn Project.needing(self, need: Need, last_day: time.Date) -> Project {
  claim result == Project { ..self, need, launched: result.launched }
  claim if amount(need) == 0 { result.launched == (@launched else last_day) }

  Project { ..self, need, launched: if need.total() == 0 { @launched else last_day } else { none } }
}

// The project with the days that were entered in a form, for a plan that begins on `start`.
pub fn Project.revised(self, entered: Estimate, start: PlanDate) -> Project {
  claim result == @needing(result.need, calendar.friday_before(start))
  claim is_revision(result.need, @need, entered)

  @needing(estimate.revised(@need, entered), calendar.friday_before(start))
}

// The same project with just the stages that come before this one, if they need any work.
pub fn Project.before(self, stage: Skill) -> Project? {
  spec earlier = work_before(stage, @need)
  claim if result is some(part) {
    part.id == @id and part.need == earlier
  } else {
    amount(earlier) == 0
  }

  build = if stage == :test { @need.build } else { 0 }
  if stage == :design or (@need.design == 0 and build == 0) { return none }
  Project { ..self, need: Work { ..@need, build, test: 0 } }
}
