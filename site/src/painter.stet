// The brush, the cursor, and the stroke that's being made.
import extra/data_table/cells { Block, Move }
import widgets/toasts
import ./document
import ./presses
import ./rules/cell { Dab, ProjectId, max_projects_a_cell }
import ./rules/plan { Plan }
import ./rules/stroke { paint }

// A place in the grid. Its line is a person's row, and its column is a half week.
pub type Spot = cells.Cell

pub type Brush = project(ProjectId) | time_off | eraser | inspect

// A stroke covers the rectangle between two spots. One that's made with the keys has no pointer.
data Stroke { anchor: Spot, head: Spot, pointer: Int? = none, forces_split: Bool = false }

var chosen: Brush? = none
var open_stroke: Stroke? = none
var last_spot = Spot { line: 0, column: 0 }
var is_hovered = false
var is_focused = false
pub var is_splitting = false

pub live brush = usable_brush(@chosen, document.plan)

// The plan as it would be if the stroke ended now.
pub live preview = with_stroke(document.plan, @open_stroke, @dab)

live corner = Spot { line: max(0, document.plan.rows.size - 1), column: document.plan.halves() - 1 }
pub live cursor = nearest_spot(@last_spot.line, @last_spot.column, @corner)
pub live shown_cursor: Spot? = if @is_hovered or @is_focused { @cursor } else { none }
pub live is_stroking = @open_stroke is not none

live dab = dab_of(@brush, @is_splitting or @open_stroke?.forces_split == true)

fn usable_brush(wanted: Brush?, plan: Plan) -> Brush {
  fallback = plan.projects.first().map(it => Brush.project(it.id)) else Brush.inspect
  choice = wanted else return fallback
  if choice is :project(id) and plan.project(id) is none { fallback } else { choice }
}

fn dab_of(tool: Brush, splits: Bool) -> Dab? {
  match tool {
    :project(id) => if splits { Dab.split(id) } else { Dab.fill(id) }
    :time_off => Dab.time_off
    :eraser => Dab.erase
    :inspect => none
  }
}

fn with_stroke(take plan: Plan, pending: Stroke?, effect: Dab?) -> Plan {
  if pending is some(it) and effect is some(each) {
    paint(edit plan, Block.between(it.anchor, it.head), each)
  }

  plan
}

fn nearest_spot(row: Int, half: Int, last: Spot) -> Spot {
  Spot { line: row.clamp(0, last.line), column: half.clamp(0, last.column) }
}

pub fn choose(next: Brush) { @chosen = next }

pub fn toggle_splitting() { @is_splitting = not @is_splitting }

// The spot under a pointer, from an event on a row's track. A drag stays with the track where it
// began, and as all the rows are the same height, its distance from there gives the row.
fn spot_under(event: PointerEvent, row: Size) -> Spot {
  (rows, halves) = (document.plan.rows.size, document.plan.halves())
  down = (event.y / event.height).floor().to_int_clamped(-rows, rows)
  across = (event.x / event.width * F64(halves)).floor().to_int_clamped(0, halves)
  nearest_spot(row + down, across, @corner)
}

pub fn press(event: PointerEvent, row: Size) {
  is_second_finger = @open_stroke?.pointer is some(first) and first != event.id
  if event.button != 0 or is_second_finger { return }
  spot = spot_under(event, row)
  @last_spot = spot
  if not presses.may_change_cells { return }
  @open_stroke = Stroke { anchor: spot, head: spot, pointer: event.id, forces_split: event.shift }
}

pub fn follow(event: PointerEvent, row: Size) {
  spot = spot_under(event, row)
  if edit @open_stroke is some(current) {
    if current.pointer != event.id { return }
    current.head = spot
  }

  @last_spot = spot
}

pub fn release(event: PointerEvent) {
  if @open_stroke?.pointer == event.id { finish_stroke() }
}

pub fn cancel_stroke() { @open_stroke = none }

pub fn set_hovered(is_over: Bool) { @is_hovered = is_over }

pub fn set_focused(has_focus: Bool) {
  @is_focused = has_focus
  if not has_focus { cancel_stroke() }
}

pub fn move_cursor(move: Move, extends: Bool) {
  anchor = @open_stroke?.anchor else @cursor
  head = @cursor.after(move, @corner, document.plan.rows.size)
  @last_spot = head
  @open_stroke = if extends { Stroke { anchor, head } } else { none }
}

// Paints the block that the keys have marked out, or else the cursor's cell.
pub fn paint_at_cursor() {
  if document.plan.rows.is_empty() { return }
  if @open_stroke is none { @open_stroke = Stroke { anchor: @cursor, head: @cursor } }
  finish_stroke()
}

fn finish_stroke() {
  Stroke { anchor, head, .. } = @open_stroke else return
  painted = @preview
  @open_stroke = none
  if @brush is :project(id) { explain_gaps(painted, Block.between(anchor, head), id) }
  document.commit(painted)
}

// Says why, if the project didn't take in some of the block's cells.
fn explain_gaps(painted: Plan, block: Block, project: ProjectId) {
  covered =
    painted.rows[block.top..=block.bottom].flat_map(row => row.cells[block.left..=block.right])
  missed = covered.first_where(it => not it.projects.has(project)) else return
  toasts.show(
    if missed.is_off {
      "Time off was left as it is. Erase it to paint there."
    } else {
      "A half week can be split among {max_projects_a_cell} projects at most."
    }
  )
}

// A stroke was aimed at the plan as it stood, so Undo or another tab's change calls it off.
task drop_stale_stroke {
  restart on document.plan

  cancel_stroke()
}

// A button that's let go in another window is never reported.
task drop_abandoned_stroke {
  loop {
    await Window.wait_for(["blur"])
    cancel_stroke()
  }
}
