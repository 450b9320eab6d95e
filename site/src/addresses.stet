// Names cells as a spreadsheet does, from A1 at the top left.
import extra/data_table/cells { Block, Cell }

const letters = "ABCDEFGHIJKLMNOPQRSTUVWXYZ"

pub fn column_name(column: Size) -> Text {
  letter = letters[column % 26..column % 26 + 1]
  if column < 26 { letter } else { column_name(column / 26 - 1) + letter }
}

pub fn cell_name(cell: Cell) -> Text { "{column_name(cell.column)}{cell.line + 1}" }

pub fn block_name(block: Block) -> Text {
  first = Cell { line: block.top, column: block.left }
  last = Cell { line: block.bottom, column: block.right }
  if first == last { cell_name(first) } else { "{cell_name(first)}:{cell_name(last)}" }
}

expect [0, 25, 26, 40].map(column => column_name(column)) == ["A", "Z", "AA", "AO"]
expect block_name(Block { top: 1, bottom: 9, left: 2, right: 26 }) == "C2:AA10"
expect block_name(Block { top: 0, bottom: 0, left: 0, right: 0 }) == "A1"
