// What the pointer and the arrow keys do on the model. It follows one pointer at a time.
import ../drawing/camera { Dot, picture_height, picture_width }
import ../drawing/space { Point, level_of, middle_of }
import ../rules/brush { Position, position_of }
import ../rules/grid { Cell, cell_at, columns, moved, rows }
import ./painting
import ./selection
import ./survey
import ./viewing

const click_slack = 8.0
const middle_cell: Cell = rows / 2 * columns + columns / 2

type Gesture =
  // A stroke slides along the level where it began, so what it raises doesn't get in its way.
  // The offset takes the pointer to the ground below that level.
  | stroke(offset: Dot)
  // A press that selects what's under it, unless it goes far enough to become a turn.
  | click(at: Dot, cell: Cell?)
  | turn

data Drag { pointer: Int, gesture: Gesture }

var drag: Drag? = none
pub var cursor: Cell? = none

fn dot_of(event: PointerEvent) -> Dot {
  Dot { x: event.x * picture_width / event.width, y: event.y * picture_height / event.height }
}

fn position_at(point: Point) -> Position {
  Position {
    column: point.x.floor().to_int_clamped(-999, 999),
    row: point.y.floor().to_int_clamped(-999, 999),
  }
}

// A press on a wall counts as one in the middle of its cell.
fn offset_to_ground(dot: Dot, cell: Cell) -> Dot {
  on_roof = viewing.lens.point_under(dot, level_of(survey.heights[cell]))
  is_on_roof = position_at(on_roof) == position_of(cell)
  below =
    viewing.lens.project(if is_on_roof { Point { ..on_roof, z: 0.0 } } else { middle_of(cell, 0) })
  Dot { x: below.x - dot.x, y: below.y - dot.y }
}

pub fn press(event: PointerEvent) {
  if @drag is not none { return }
  painting.cancel_stroke()
  dot = dot_of(event)
  @cursor = viewing.lens.cell_under(dot, survey.heights)
  if @cursor is some(cell) and event.button == 0 and painting.paint is not none {
    @drag = Drag { pointer: event.id, gesture: :stroke(offset_to_ground(dot, cell)) }
    painting.begin_stroke(cell, event.shift)
  } else if event.button == 0 {
    @drag = Drag { pointer: event.id, gesture: :click(dot, @cursor) }
  } else {
    @drag = Drag { pointer: event.id, gesture: :turn }
  }
}

pub fn move(event: PointerEvent) {
  dot = dot_of(event)
  held = @drag else return hover(viewing.lens.cell_under(dot, survey.heights))
  if held.pointer != event.id { return }
  match held.gesture {
    :stroke(offset) => slide_to(Dot { x: dot.x + offset.x, y: dot.y + offset.y })
    :click(at, _) => if (dot.x - at.x).hypot(dot.y - at.y) > click_slack {
      @drag = Drag { ..held, gesture: :turn }
      viewing.push(event.dx, event.dy)
    }
    :turn => viewing.push(event.dx, event.dy)
  }
}

fn slide_to(ground: Dot) {
  end = position_at(viewing.lens.point_under(ground, 0.0))
  @cursor = cell_at(end.column, end.row)
  painting.extend_stroke(end)
}

pub fn release(event: PointerEvent) {
  held = @drag else return
  if held.pointer != event.id { return }
  match held.gesture {
    :stroke(_) => painting.finish_stroke()
    :click(_, cell) => selection.select(cell)
    :turn => {}
  }

  @drag = none
}

pub fn press_key(event: KeyEvent) {
  if @drag is not none or event.alt or event.meta { return }
  match event.key {
    "ArrowUp" => step(0, -1)
    "ArrowDown" => step(0, 1)
    "ArrowLeft" => step(-1, 0)
    "ArrowRight" => step(1, 0)
    "Enter" | " " => if not event.repeat { act_at_cursor(event.shift) }
    else => return
  }

  event.prevent_default()
}

fn step(east: Int, south: Int) {
  next = @cursor.map(from => moved(from, east, south) else from) else middle_cell
  @cursor = next
  painting.extend_stroke(position_of(next))

  // The arrows can't also scroll a model that's zoomed.
  Window.scroll_into_view("cursor")
}

fn act_at_cursor(is_reversed: Bool) {
  if painting.stroke is not none { return painting.finish_stroke() }
  cell = @cursor else return
  if painting.paint is none {
    selection.select(cell)
  } else {
    painting.begin_stroke(cell, is_reversed)
  }
}

pub fn leave() { hover(none) }

// A stroke goes on from the cursor, so a mouse that isn't making the stroke mustn't move that.
fn hover(cell: Cell?) {
  if painting.stroke is none { @cursor = cell }
}

pub fn cancel() {
  @drag = none
  painting.cancel_stroke()
}

// A button that's let go in another window may never be reported.
task cancel_when_away {
  loop {
    await Window.wait_for(["blur"])
    cancel()
  }
}
