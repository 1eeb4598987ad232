// Painting a rectangle of the grid.
import extra/data_table/cells { Block }
import ./cell { Dab }
import ./plan { Plan, is_repainted }

// Any of the block that's outside the grid is ignored.
pub fn paint(edit plan: Plan, block: Block, dab: Dab) {
  claim is_painted_up_to(block.bottom + 1, 0, old plan, plan, block, dab)

  for row in block.top..min(block.bottom + 1, plan.rows.size) {
    for half in block.left..min(block.right + 1, plan.halves()) {
      invariant is_painted_up_to(row, half, old plan, plan, block, dab)

      plan.dab(row, half, dab)
    }
  }
}

// The block's cells that come before this one have been dabbed, and nothing else has changed.
spec fn is_painted_up_to(
  next_row: Int,
  next_half: Int,
  before: Plan,
  after: Plan,
  block: Block,
  dab: Dab,
) -> Bool {
  is_repainted(before, after) and every row in 0..before.rows.size {
    every half in 0..before.weeks * 2 {
      is_inside = block.top <= row <= block.bottom and block.left <= half <= block.right
      is_reached = row < next_row or (row == next_row and half < next_half)
      (was, now) = (before.rows[row].cells[half], after.rows[row].cells[half])
      if is_inside and is_reached and is_usable(dab, before) {
        now == was.dabbed(dab)
      } else {
        now == was
      }
    }
  }
}

spec fn is_usable(dab: Dab, plan: Plan) -> Bool {
  if dab is :fill(id) | :split(id) {
    any project in plan.projects { project.id == id }
  }
}
