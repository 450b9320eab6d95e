// The cells that a pen passes over.
import extra/data_table/cells { Cell }

// Each cell shares a side with the one before it, however far the pen has jumped. So a stroke of
// metal is one piece, and a stroke of insulator has no gaps.
pub fn cells_between(from: Cell, to: Cell) -> List<Cell> {
  (across, down) = ((Int(to.column) - from.column).abs(), (Int(to.line) - from.line).abs())
  var cells: List<Cell> = [from], gone_across = 0, gone_down = 0
  for _ in 0..across + down {
    if (2 * gone_across + 1) * down < (2 * gone_down + 1) * across {
      gone_across += 1
    } else {
      gone_down += 1
    }

    cells.push(Cell {
      line: toward(from.line, to.line, gone_down),
      column: toward(from.column, to.column, gone_across),
    })
  }

  cells
}

fn toward(from: Size, to: Size, steps: Int) -> Size {
  if to < from { from - steps } else { from + steps }
}

test "a stroke goes from end to end by the cells' sides" (a: (u8, u8), b: (u8, u8)) {
  (from, to) = (Cell { line: a.0, column: a.1 }, Cell { line: b.0, column: b.1 })
  cells = cells_between(from, to)
  expect cells.first() == from and cells.last() == to
  for at in 1..cells.size {
    (before, after) = (cells[at - 1], cells[at])
    expect (Int(after.line) - before.line).abs() + (Int(after.column) - before.column).abs() == 1
  }
}
