// Painting a rectangle of the grid.
import extra/data_table/cells { Block }
import ./cell { Dab }
import ./plan { Plan }

// Any of the block that's outside the grid is ignored.
pub fn paint(edit plan: Plan, block: Block, dab: Dab) {
  claim plan.rows.size == old plan.rows.size and plan.weeks == old plan.weeks
  claim every row in 0..plan.rows.size {
    every half in 0..plan.weeks * 2 {
      is_inside = block.top <= row <= block.bottom and block.left <= half <= block.right
      is_inside or plan.rows[row].cells[half] == (old plan).rows[row].cells[half]
    }
  }

  for row in block.top..min(block.bottom + 1, plan.rows.size) {
    for half in block.left..min(block.right + 1, plan.halves()) { plan.dab(row, half, dab) }
  }
}
