// Painting a rectangle of the grid.
import extra/data_table/cells { Block }
import ./cell { Dab }
import ./plan { Plan }

// Any of the block that's outside the grid is ignored.
pub fn paint(edit plan: Plan, block: Block, dab: Dab) {
  for row in block.top..min(block.bottom + 1, plan.rows.size) {
    for half in block.left..min(block.right + 1, plan.halves()) { plan.dab(row, half, dab) }
  }
}
