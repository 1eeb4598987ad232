test "filling replaces a cell's projects, and splitting adds to them" {
  cell = Cell { projects: [2, 5] }
  expect cell.dabbed(:fill(3)).projects == [3]
  expect cell.dabbed(:split(3)).projects == [2, 3, 5]
  expect cell.dabbed(:split(5)) == cell
  expect cell.without(2).projects == [5]
}

test "a cell takes no fourth project" {
  full = Cell { projects: [1, 2, 3] }
  expect full.dabbed(:split(4)) == full
  expect (full.share(2), full.share(4)) == (400, 0)
}

test "time off replaces paint, and gives way only to the eraser" {
  off = Cell { projects: [1] }.dabbed(:time_off)
  expect off == Cell { is_off: true }
  expect off.dabbed(:fill(1)) == off and off.dabbed(:split(1)) == off
  expect off.dabbed(:erase).is_free()
}
