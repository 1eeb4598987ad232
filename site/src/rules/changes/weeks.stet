// Changing which weeks the grid covers.
part of plan

// Paint and time off keep their places in the grid, and any that's past the new end is dropped.
pub fn Plan.set_calendar(edit self, start: PlanDate, weeks: Weeks) {
  claim identical(self, Plan { ..old self, start, weeks, rows: @rows })
  claim @rows.size == old @rows.size
  claim every at, was in old @rows {
    differ_only_in_cells(was, @rows[at]) and every half, cell in @rows[at].cells {
      if half < was.cells.size { cell == was.cells[half] } else { cell.is_free() }
    }
  }

  @start = start
  @weeks = weeks
  @rows = @rows.map(row => row.resized(weeks * 2))
}

// How many cells of paint or time off would be lost if the plan were cut to this length.
pub fn Plan.used_cells_after(self, weeks: Weeks) -> Int {
  claim (result > 0) == any row in @rows {
    any half, cell in row.cells { half >= weeks * 2 and not cell.is_free() }
  }

  @rows.sum(row => row.cells[min(weeks, @weeks) * 2..].count(cell => not cell.is_free()))
}

// The first weeks leave the grid, and free ones at the end keep its length.
pub fn Plan.drop_weeks(edit self, weeks: Size, start: PlanDate) {
  claim identical(self, Plan { ..old self, start, rows: @rows }) and @rows.size == old @rows.size
  claim every at, was in old @rows {
    differ_only_in_cells(was, @rows[at]) and is_shifted(was.cells, @rows[at].cells, weeks * 2)
  }

  @start = start
  @rows = @rows.map(row => row.shifted(weeks * 2))
}

pub spec fn is_shifted(was: [Cell], now: [Cell], gone: Int) -> Bool {
  now.size == was.size and every half, cell in now {
    if was.get(gone + half) is some(later) { cell == later } else { cell.is_free() }
  }
}

// How many cells of paint or time off would be lost if the plan dropped its first weeks.
pub fn Plan.used_cells_before(self, weeks: Size) -> Int {
  claim (result > 0) == any row in @rows {
    any half, cell in row.cells { half < weeks * 2 and not cell.is_free() }
  }

  @rows.sum(row => row.cells[..min(weeks, @weeks) * 2].count(cell => not cell.is_free()))
}
