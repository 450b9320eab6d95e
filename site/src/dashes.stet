// Where a contour runs along a row, what shows of it between two numbers looks like a minus sign.
// This takes those dashes out.
import ./contours { Segment }
import ./drawing { Point }

// `heights` says how tall each row's numbers are, with the gap round them. A contour that's steep
// where it passes between two numbers is kept. Any other loses all that's level with them there, so
// that it leaves no specks either.
pub fn without_dashes(segments: [Segment], heights: [F64]) -> List<Segment> {
  var dashed = Set<(Int, Int)>()
  for segment in segments {
    (line, side) = place_of(segment, heights.size)
    nearest = min(distance_from(line, segment.from), distance_from(line, segment.to))
    if is_flat(segment) and nearest < heights[line] / 2.0 { dashed.add((line, side)) }
  }

  segments.filter_map(segment => {
    (line, side) = place_of(segment, heights.size)
    if dashed.has((line, side)) { trimmed(segment, line, heights[line] / 2.0) } else { segment }
  })
}

fn is_flat(segment: Segment) -> Bool {
  (segment.to.y - segment.from.y).abs() < (segment.to.x - segment.from.x).abs()
}

// A segment is within one quarter of a cell. This gives its row, and the upright side that it's
// next to. The sheet's bottom edge is in its last row.
fn place_of(segment: Segment, lines: Int) -> (Int, Int) {
  middle = segment.from.toward(segment.to, 0.5)
  (middle.y.floor().to_int_clamped(0, lines - 1), middle.x.round().to_int_clamped())
}

fn distance_from(line: Int, point: Point) -> F64 { (point.y - F64(line) - 0.5).abs() }

// What's left of a segment beyond this distance from the middle of its row.
fn trimmed(segment: Segment, line: Int, distance: F64) -> Segment? {
  (from, to) = (distance_from(line, segment.from), distance_from(line, segment.to))
  if max(from, to) <= distance { return none }
  if min(from, to) >= distance { return segment }
  edge = segment.from.toward(segment.to, (distance - from) / (to - from))
  Segment { from: edge, to: if from > to { segment.from } else { segment.to } }
}
