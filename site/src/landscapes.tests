// Sheets of any size up to the largest, which a seed repeats, and a check of their numbers that
// shares nothing with the sweep or the solver.
import random
import ./field { Field }
import ./shape { Shape, Side, max_side }
import ./sheet { Content, Sheet }
import ./volts { Voltage }

// `drawn` has plates and slabs, `speckled` has hundreds of small pieces and sealed rooms, `winding`
// is one long passage, and `combed` has a piece of metal with a rim of over a thousand sides.
pub type Terrain = drawn | speckled | winding | combed

pub data Landscape { width: Side, height: Side, terrain: Terrain, seed: u32 }

pub fn largest(terrain: Terrain, seed: u32) -> Sheet {
  Landscape { width: max_side, height: max_side, terrain, seed }.sheet()
}

pub fn Landscape.sheet(self) -> Sheet {
  var rng = random.new(@seed)
  shape = Shape { width: @width, height: @height }
  var cells = List.filled(shape.count(), Content.blank)
  for index, edit content in cells {
    (line, column) = (index / @width, index % @width)
    is_gap = column == if line % 4 == 1 { @width - 1 } else { 0 }
    content = match @terrain {
      :speckled if rng.below(3) > 0 => any_content(edit rng)
      :winding if line % 2 == 1 and not is_gap => :insulator
      :combed if line > 0 and (column % 2 == 0 or line == @height - 1) => :metal
      else => :blank
    }
  }

  for _ in 0..if @terrain is :drawn { 14 } else { 0 } {
    (top, left, content) = (rng.below(@height), rng.below(@width), any_content(edit rng))
    (bottom, right) = (top + 1 + rng.below(1 + rng.below(20)), left + 1 + rng.below(20))
    for line in top..min(bottom, @height) {
      for column in left..min(right, @width) { cells[line * @width + column] = content }
    }
  }

  cells[0] = any_voltage(edit rng)
  cells[if @terrain is :combed { @width - 1 } else { cells.size - 1 }] = any_voltage(edit rng)
  Sheet.of(shape, cells) else panic("there's a content for each cell")
}

fn any_content(edit rng: random.Rng) -> Content {
  match rng.below(8) {
    0..=2 => :metal
    3..=5 => :insulator
    6 => :typed(Voltage { hundredths: 1_000_000 })
    else => any_voltage(edit rng)
  }
}

fn any_voltage(edit rng: random.Rng) -> Content {
  :typed(Voltage { hundredths: rng.below(2_000_001) - 1_000_000 })
}

fn beside(shape: Shape, cell: Int) -> List<Int> {
  (line, column) = (cell / shape.width, cell % shape.width)
  [(line - 1, column), (line + 1, column), (line, column - 1), (line, column + 1)]
    .filter(((down, across)) => 0 <= down < shape.height and 0 <= across < shape.width)
    .map(((down, across)) => down * shape.width + across)
}

// How many nanovolts the furthest blank cell or piece of metal is from the average of what touches
// it. Only the true answer makes that zero.
pub fn worst_imbalance(field: Field) -> F64 {
  sheet = field.wiring.sheet
  var is_seen = List.filled(sheet.cells.size, false), worst = 0.0
  for start, content in sheet.cells {
    if is_seen[start] or content is :typed(_) { continue }
    own = field.reading(start) else continue
    var members: List<Int> = [start], outflow = 0, sides = 0
    is_seen[start] = true
    while members.pop() is some(member) {
      expect field.reading(member) == own
      for other in beside(sheet.shape, member) {
        if content is :metal and sheet.cells[other] is :metal {
          if not is_seen[other] { members.push(other) }
          is_seen[other] = true
        } else if sheet.cells[other] is not :insulator {
          outflow += Int(own) - (field.reading(other) else panic("a neighbor has no number"))
          sides += 1
        }
      }
    }

    worst = max(worst, F64(outflow.abs()) / F64(sides))
  }

  worst
}
