// What a pointer does on the grid.
import extra/data_table/cells { Cell }
import ./editing
import ./selection
import ./workspace

// Where a pointer is. The column letters are on line -1, and the row numbers are in column -1.
pub data Spot { line: Int, column: Int }

fn Spot.nearest_cell(self) -> Cell { Cell { line: max(@line, 0), column: max(@column, 0) } }

type Drag { pointer: Int, from: Spot }

var drag: Drag? = none

pub fn press(event: PointerEvent, spot: Spot) {
  editing.leave()
  from = if event.shift {
    Spot { line: selection.cell.line, column: selection.cell.column }
  } else {
    spot
  }

  @drag = Drag { pointer: event.id, from }
  stretch(from, spot)
}

pub fn move(event: PointerEvent, spot: Spot) {
  if @drag is some(drag) and drag.pointer == event.id { stretch(drag.from, spot) }
}

pub fn release(event: PointerEvent) {
  if @drag?.pointer == event.id { @drag = none }
}

// A drag that began on a heading takes whole rows or columns.
fn stretch(from: Spot, to: Spot) {
  (reached, last) = (to.nearest_cell(), workspace.sheet.shape.last_cell())
  line = if from.line < 0 { last.line } else { reached.line }
  column = if from.column < 0 { last.column } else { reached.column }
  selection.select(from.nearest_cell(), Cell { line, column })
}
