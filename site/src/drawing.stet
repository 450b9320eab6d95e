// Points and lines on the grid, where a cell is one unit square and A1's corner is the origin.
import extra/data_table/cells { Cell }

pub data Point { x: F64, y: F64 }

pub fn middle_of(cell: Cell) -> Point {
  Point { x: F64(cell.column) + 0.5, y: F64(cell.line) + 0.5 }
}

pub fn Point.moved(self, across: F64, down: F64) -> Point { Point { x: @x + across, y: @y + down } }

pub fn Point.toward(self, other: Point, part: F64) -> Point {
  @moved((other.x - @x) * part, (other.y - @y) * part)
}

// As SVG's path data for a line through the points.
pub fn path_through(points: [Point]) -> Text {
  "M" + points.map(point => "{point.x.round_to(3)} {point.y.round_to(3)}").join("L")
}

pub data Area { left: F64, top: F64, width: F64, height: F64 }

pub fn Area.around(middle: Point, width: F64, height: F64) -> Area {
  Area { left: middle.x - width / 2.0, top: middle.y - height / 2.0, width, height }
}

pub fn Area.middle(self) -> Point { Point { x: @left + @width / 2.0, y: @top + @height / 2.0 } }

// How much the two have in common, in thousandths of a cell. Areas that just touch have nothing.
pub fn Area.overlap(self, other: Area) -> Int {
  across = min(@left + @width, other.left + other.width) - max(@left, other.left)
  down = min(@top + @height, other.top + other.height) - max(@top, other.top)
  if across > 0.0 and down > 0.0 { (across * down * 1000.0).round().to_int_clamped() } else { 0 }
}
