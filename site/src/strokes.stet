// The places that a pen passes over.
import extra/data_table/cells { Cell }
import ./shape { Shape }

// Where a pointer is, which may be off the sheet. The column letters are on line -1, and the row
// numbers are in column -1.
pub data Spot { line: Int, column: Int }

pub fn Spot.nearest_cell(self, shape: Shape) -> Cell {
  Cell { line: @line.clamp(0, shape.height - 1), column: @column.clamp(0, shape.width - 1) }
}

pub fn Spot.cell_on(self, shape: Shape) -> Cell? {
  is_on = 0 <= @line < shape.height and 0 <= @column < shape.width
  if is_on { Cell { line: @line, column: @column } } else { none }
}

// Each spot shares a side with the one before it, however far the pen has jumped. So a stroke of
// metal is one piece, and a stroke of insulator has no gaps.
pub fn spots_between(from: Spot, to: Spot) -> List<Spot> {
  (across, down) = ((to.column - from.column).abs(), (to.line - from.line).abs())
  var spots: List<Spot> = [from], gone_across = 0, gone_down = 0
  for _ in 0..across + down {
    if (2 * gone_across + 1) * down < (2 * gone_down + 1) * across {
      gone_across += 1
    } else {
      gone_down += 1
    }

    spots.push(Spot {
      line: toward(from.line, to.line, gone_down),
      column: toward(from.column, to.column, gone_across),
    })
  }

  spots
}

fn toward(from: Int, to: Int, steps: Int) -> Int {
  if to < from { from - steps } else { from + steps }
}

test "a stroke goes from end to end by the cells' sides" (a: (i8, i8), b: (i8, i8)) {
  (from, to) = (Spot { line: a.0, column: a.1 }, Spot { line: b.0, column: b.1 })
  spots = spots_between(from, to)
  expect spots.first() == from and spots.last() == to
  for at in 1..spots.size {
    (before, after) = (spots[at - 1], spots[at])
    expect (after.line - before.line).abs() + (after.column - before.column).abs() == 1
  }
}
