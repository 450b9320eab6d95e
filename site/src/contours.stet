// Lines of equal voltage. Each cell is cut into eight triangles round its middle, and the voltage
// is taken to slope evenly across each. Only blank cells are cut, so a line runs right up to an
// insulator, a typed cell or metal, and never over one.
import ./drawing { Point, middle_of }
import ./field { Field }

pub data Segment { from: Point, to: Point }

type Sample { point: Point, volts: F64 }

pub fn contours_of(field: Field, levels: [F64]) -> List<Segment> {
  var segments = List<Segment>()
  for cell, content in field.wiring.sheet.cells {
    if content is not :blank { continue }
    volts = field.volts_at(cell) else continue
    middle = Sample { point: middle_of(field.wiring.sheet.shape.cell(cell)), volts }
    rim = round_a_cell.map(((across, down)) => sample_on_rim(field, cell, middle, across, down))
    for at, sample in rim {
      cut_triangle(edit segments, middle, sample, rim[(at + 1) % rim.size], levels)
    }
  }

  segments
}

const round_a_cell = [(-1, -1), (0, -1), (1, -1), (1, 0), (1, 1), (0, 1), (-1, 1), (-1, 0)]

// The voltage at a cell's side or corner is the average of the cells that meet there.
fn sample_on_rim(field: Field, cell: Size, middle: Sample, across: Int, down: Int) -> Sample {
  beside = if across == 0 { none } else { field.volts_at(cell, across: across) }
  below = if down == 0 { none } else { field.volts_at(cell, down: down) }
  is_corner_open = across != 0 and down != 0 and (beside is not none or below is not none)
  diagonal = if is_corner_open { field.volts_at(cell, across: across, down: down) } else { none }

  var total = middle.volts, count = 1.0
  for other in [beside, below, diagonal] {
    total += other else continue
    count += 1.0
  }

  Sample { point: middle.point.moved(F64(across) / 2.0, F64(down) / 2.0), volts: total / count }
}

fn cut_triangle(edit segments: List<Segment>, a: Sample, b: Sample, c: Sample, levels: [F64]) {
  (lowest, highest) = (min(a.volts, min(b.volts, c.volts)), max(a.volts, max(b.volts, c.volts)))
  for level in levels {
    if not (lowest < level <= highest) { continue }
    ends =
      [crossing(a, b, level), crossing(b, c, level), crossing(c, a, level)].filter_map(end => end)
    segments.push(Segment { from: ends[0], to: ends[1] })
  }
}

fn crossing(a: Sample, b: Sample, level: F64) -> Point? {
  if (a.volts < level) == (b.volts < level) { return none }
  a.point.toward(b.point, (level - a.volts) / (b.volts - a.volts))
}
