// What a pointer does on the grid.
import extra/data_table/cells { Block, Cell }
import ./entries
import ./headings { margin_for }
import ./history
import ./pen
import ./selection
import ./shape { Shape }
import ./strokes { Spot, spots_between }
import ./workspace

// `from` is where a selection began, or where the pen last was.
type Drag { pointer: Int, from: Spot, is_drawing: Bool }

var drag: Drag? = none

pub fn press(event: PointerEvent, spot: Spot) {
  entries.leave_for_grid()
  history.end_stroke()
  is_drawing = pen.is_drawing
  from = if event.shift and not is_drawing {
    Spot { line: selection.cell.line, column: selection.cell.column }
  } else {
    spot
  }

  @drag = Drag { pointer: event.id, from, is_drawing }
  move(event, spot)
}

pub fn move(event: PointerEvent, spot: Spot) {
  held = @drag else return
  if held.pointer != event.id { return }
  if not held.is_drawing { return stretch(held.from, spot) }
  draw(held.from, spot)
  @drag = Drag { ..held, from: spot }
}

pub fn release(event: PointerEvent) {
  if @drag?.pointer == event.id { @drag = none }
}

// A pointer that's far off the sheet counts as just off it.
pub fn spot_under(event: PointerEvent, shape: Shape) -> Spot {
  margin = margin_for(shape)
  scale = (F64(shape.width) + margin) / event.width
  Spot {
    line: (event.y * scale - margin).floor().to_int_clamped(-1, shape.height),
    column: (event.x * scale - margin).floor().to_int_clamped(-1, shape.width),
  }
}

// A drag that began on a heading takes whole rows or columns.
fn stretch(from: Spot, to: Spot) {
  shape = workspace.sheet.shape
  (reached, last) = (to.nearest_cell(shape), shape.last_cell())
  line = if from.line < 0 { last.line } else { reached.line }
  column = if from.column < 0 { last.column } else { reached.column }
  selection.select(from.nearest_cell(shape), Cell { line, column })
}

fn draw(from: Spot, to: Spot) {
  var sheet = workspace.sheet
  for spot in spots_between(from, to) {
    cell = spot.cell_on(sheet.shape) else continue
    sheet.fill(Block.between(cell, cell), pen.ink)
  }

  workspace.extend_stroke(sheet)
}
