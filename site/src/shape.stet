// The geometry of a sheet. Its cells are numbered from 0, a row at a time.
import extra/data_table/cells { Block, Cell }

pub const max_side = 41

pub type Side = Int where 1 <= it <= max_side

pub data Shape { width: Side, height: Side }

pub table Direction | across: Int | down: Int {
  north             | 0           | -1
  west              | -1          | 0
  east              | 1           | 0
  south             | 0           | 1
}

pub fn Shape.count(self) -> Size { @width * @height }

pub fn Shape.cell(self, index: Size) -> Cell {
  claim result.column < @width and result.line * @width + result.column == index

  Cell { line: index / @width, column: index % @width }
}

pub fn Shape.index(self, cell: Cell) -> Size { cell.line * @width + cell.column }

pub fn Shape.last_cell(self) -> Cell { Cell { line: @height - 1, column: @width - 1 } }

pub fn Shape.whole(self) -> Block { Block.between(Cell { line: 0, column: 0 }, @last_cell()) }

// The cell that's so far from this one, or none if that's off the sheet.
pub fn Shape.offset(self, index: Size, across: Int, down: Int) -> Size? {
  cell = @cell(index)
  (line, column) = (cell.line + down, cell.column + across)
  if 0 <= line < @height and 0 <= column < @width { line * @width + column } else { none }
}

// Two cells touch if they share a side. A corner isn't enough.
pub spec fn Shape.touch(self, a: Size, b: Size) -> Bool {
  a < @count()
    and b < @count()
    and (a / @width - b / @width).abs() + (a % @width - b % @width).abs() == 1
}

pub fn Shape.neighbors(self, index: Size) -> List<Size> {
  require index < @count()
  claim every other in result { @touch(index, other) }
  claim every other: Size {
    if @touch(index, other) { result.has(other) }
  }

  claim every i in 1..result.size { result[i - 1] < result[i] }
  claim result.size <= 4

  Cell { line, column } = @cell(index)
  var found = List<Size>()
  if line > 0 { found.push(index - @width) }
  if column > 0 { found.push(index - 1) }
  if column + 1 < @width { found.push(index + 1) }
  if line + 1 < @height { found.push(index + @width) }
  found
}
