// Arrows that point downhill. They stand at the cells' corners, where they hide no number.
import ./drawing { Point, middle_of }
import ./field { Field }
import ./steepness { faintest_drop }
import ./volts { to_volts }

// `across` and `down` are how far the voltage falls in one cell's width, in each direction.
pub data Arrow { at: Point, across: F64, down: F64 }

pub fn Arrow.strength(self) -> F64 { @across.hypot(@down) }

pub fn arrows_of(field: Field) -> List<Arrow> {
  shape = field.wiring.sheet.shape
  faintest = to_volts(faintest_drop(field.span))
  var arrows = List<Arrow>()
  for cell in 0..shape.count() {
    if shape.offset(cell, 1, 1) is none { continue }
    (top_left, top_right) = (field.volts_at(cell), field.volts_at(cell, across: 1))
    (bottom_left, bottom_right) =
      (field.volts_at(cell, down: 1), field.volts_at(cell, across: 1, down: 1))
    arrow = Arrow {
      at: middle_of(shape.cell(cell)).moved(0.5, 0.5),
      across: mean(fall(top_left, top_right), fall(bottom_left, bottom_right)),
      down: mean(fall(top_left, bottom_left), fall(top_right, bottom_right)),
    }

    if arrow.strength() > faintest { arrows.push(arrow) }
  }

  arrows
}

fn fall(from: F64?, to: F64?) -> F64? { (try from) - (try to) }

fn mean(a: F64?, b: F64?) -> F64 {
  if a is some(first) and b is some(second) { (first + second) / 2.0 } else { a else b else 0.0 }
}

// A dart's outline, tip first. Its area is in proportion to the field's strength.
pub fn Arrow.outline(self, strongest: F64) -> [Point; 4] {
  scale = 0.24 * (@strength() / strongest).sqrt() / @strength()
  (x, y) = (@across * scale, @down * scale)
  [
    @at.moved(x, y),
    @at.moved(-x - y * 0.55, -y + x * 0.55),
    @at.moved(-x * 0.45, -y * 0.45),
    @at.moved(-x + y * 0.55, -y - x * 0.55),
  ]
}
