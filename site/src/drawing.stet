// Points and lines on the grid, where a cell is one unit square and A1's corner is the origin.
import extra/data_table/cells { Cell }

pub data Point { x: F64, y: F64 }

pub fn middle_of(cell: Cell) -> Point {
  Point { x: F64(cell.column) + 0.5, y: F64(cell.line) + 0.5 }
}

pub fn Point.moved(self, across: F64, down: F64) -> Point { Point { x: @x + across, y: @y + down } }

pub fn Point.toward(self, other: Point, part: F64) -> Point {
  @moved((other.x - @x) * part, (other.y - @y) * part)
}

// As SVG's path data for a line through the points.
pub fn path_through(points: [Point]) -> Text {
  "M" + points.map(point => "{point.x.round_to(3)} {point.y.round_to(3)}").join("L")
}
