// Names cells as a spreadsheet does, from A1 at the top left.
import extra/data_table/cells { Block, Cell }
import ./shape { Shape }

const letters = "ABCDEFGHIJKLMNOPQRSTUVWXYZ"

pub fn column_name(column: Size) -> Text {
  letter = letters[column % 26..column % 26 + 1]
  if column < 26 { letter } else { column_name(column / 26 - 1) + letter }
}

pub fn cell_name(cell: Cell) -> Text { "{column_name(cell.column)}{cell.line + 1}" }

pub fn block_name(block: Block) -> Text {
  first = Cell { line: block.top, column: block.left }
  last = Cell { line: block.bottom, column: block.right }
  if first == last { cell_name(first) } else { "{cell_name(first)}:{cell_name(last)}" }
}

// Reads a cell or a range, such as "b2" or "B2:D9", into the corners that it names. It's none
// unless both are on the sheet.
pub fn read_corners(text: Str, shape: Shape) -> (Cell, Cell)? {
  (first, last) = text.cut(':')
  (try read_cell(first, shape), try read_cell(last else first, shape))
}

fn read_cell(text: Str, shape: Shape) -> Cell? {
  name = text.trim().upper_ascii()
  for index in 0..shape.count() {
    if cell_name(shape.cell(index)) == name { return shape.cell(index) }
  }

  none
}

expect [0, 25, 26, 40].map(column => column_name(column)) == ["A", "Z", "AA", "AO"]
expect block_name(Block { top: 1, bottom: 9, left: 2, right: 26 }) == "C2:AA10"
expect block_name(Block { top: 0, bottom: 0, left: 0, right: 0 }) == "A1"

expect read_corners(" c9 : a1", Shape { width: 3, height: 9 })
  == some((Cell { line: 8, column: 2 }, Cell { line: 0, column: 0 }))

expect ["", "A0", "D1", "A10", "A1:", "1A"].all(
  text => read_corners(text, Shape { width: 3, height: 9 }) is none
)
