// Reading the projects of plans that were saved before work was kept in minutes.
part of project

// A project as older plans have it, in tenths of a day.
data ProjectV1 {
  key id: ProjectId,
  name: Text,
  color: Color,
  design_days: Days,
  build_days: Days,
  test_days: Days,
  target: PlanDate? = none,
} where design_days > 0 or build_days > 0 or test_days > 0

pub ProjectV1 is Json

pub Project is Json {
  version = 2

  fn upgrade(take old: ProjectV1) -> Project {
    days = Estimate { design: old.design_days, build: old.build_days, test: old.test_days }
    Project { id: old.id, name: old.name, color: old.color, need: days.work(), target: old.target }
  }
}
