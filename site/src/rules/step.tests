fn whole_cell(skill: Skill) -> Offer {
  Offer { skills: [skill], share: 1200, focused: 1200, effort: 1200 }
}

test "a builder waits through the half week in which the design is finished" {
  step = take_step(Work { design: 500, build: 900, test: 0 }, [
    whole_cell(:design), whole_cell(:build), whole_cell(:test),
  ])
  expect step.after == Work { design: 0, build: 900, test: 0 }
  expect step.accounts == [
    Account { productive: 500, spare: 700 },
    Account { waiting: 1200 },
    Account { unskilled: 1200 },
  ]
}

test "overhead comes off first, and what the stage can't take is spare" {
  newcomer = Offer { skills: [:build], share: 600, focused: 480, effort: 192 }
  step = take_step(Work { design: 0, build: 1300, test: 0 }, [whole_cell(:build), newcomer])
  expect step.accounts[1] == Account { productive: 100, switching: 120, learning: 288, spare: 92 }
}

test "all the time on a finished project is spare" {
  step = take_step(Work { design: 0, build: 0, test: 0 }, [whole_cell(:test)])
  expect step.accounts == [Account { spare: 1200 }]
}
