// Where the numbers fall most steeply, which is where the field is strongest and a spark would
// start.
import ./field { Field }
import ./labels { panel_figure }
import ./names { NamedSheet }
import ./part_fields { fields_at_parts, figure_between }
import ./span { Span }
import ./volts { Amount }

// Two cells that touch, and how many nanovolts lower the second is.
pub data Step { high: Size, low: Size, drop: Amount }

// A drop that's no larger than this counts as no field, though it may show in the numbers. Without
// that, a flat region's last digits would get arrows, colors and a spark.
pub fn faintest_drop(span: Span) -> Int { (Int(span.high) - span.low) / 2000 }

// Whether it's a real step down, with a blank cell at one end.
spec fn is_step(field: Field, step: Step) -> Bool {
  field.wiring.sheet.shape.touch(step.high, step.low)
    and (field.wiring.sheet.cells[step.high] is :blank
      or field.wiring.sheet.cells[step.low] is :blank)
    and field.reading(step.high) is some(from)
    and field.reading(step.low) is some(to)
    and step.drop == from - to
    and step.drop > 0
}

spec fn is_in_reading_order(steps: [Step]) -> Bool {
  every later in 0..steps.size {
    every earlier in 0..later {
      (steps[earlier].high, steps[earlier].low) < (steps[later].high, steps[later].low)
    }
  }
}

// The step's figure, as "Field at each part" rounds it.
spec fn digits_of(field: Field, step: Step) -> Int {
  figure_between(field, step.high, step.low).digits
}

// Every step down that's into or out of a blank cell, since a spark has to cross some air.
fn steps_of(field: Field) -> List<Step> {
  claim is_in_reading_order(result)
  claim every step: Step { result.has(step) == is_step(field, step) }

  cells = field.wiring.sheet.cells
  var steps = List<Step>()
  for high in 0..cells.size {
    invariant every step: Step {
      steps.has(step) == (is_step(field, step) and step.high < high)
    }

    from = field.reading(high) else continue
    neighbors = field.wiring.sheet.shape.neighbors(high)
    for done, low in neighbors {
      invariant is_in_reading_order(steps)
      invariant every step: Step {
        steps.has(step)
          == (is_step(field, step)
            and (step.high < high or (step.high == high and neighbors[..done].has(step.low))))
      }

      drop = Int(from) - (field.reading(low) else continue)
      is_in_air = cells[high] is :blank or cells[low] is :blank
      if is_in_air and drop > 0 { steps.push(Step { high, low, drop }) }
    }
  }

  steps
}

// The steepest step, with any that round to the same figure in the panel.
pub fn steepest_steps(field: Field) -> List<Step> {
  claim is_in_reading_order(result)
  claim every named in result {
    is_step(field, named) and every step: Step {
      if is_step(field, step) {
        digits_of(field, step) <= digits_of(field, named)
          and result.has(step) == (digits_of(field, step) == digits_of(field, named))
      }
    }
  }

  claim result.is_empty() == every step: Step {
    if is_step(field, step) { step.drop <= faintest_drop(field.span) }
  }

  steps = steps_of(field)
  most = steps.map(step => step.drop).max() else return []
  if most <= faintest_drop(field.span) { return [] }
  steepest = panel_figure(field, most)
  steps.filter(step => panel_figure(field, step.drop) == steepest)
}

spec fn is_beside_air(field: Field, cell: Size, air: Size) -> Bool {
  field.wiring.sheet.shape.touch(cell, air)
    and field.wiring.sheet.cells[air] is :blank
    and field.reading(cell) is not none
    and field.reading(air) is not none
}

spec fn is_no_steeper(field: Field, cell: Size, air: Size) -> Bool {
  every step in steepest_steps(field) {
    if is_beside_air(field, cell, air) {
      figure_between(field, cell, air).digits <= digits_of(field, step)
    }
  }
}

// This goes for a step up, down or level.
proof fn no_step_rounds_to_more(field: Field, cell: Size, air: Size) {
  claim is_no_steeper(field, cell, air)

  if is_beside_air(field, cell, air) {
    drop = Int(field.reading(cell) else 0) - (field.reading(air) else 0)
    if drop > 0 { prove is_step(field, Step { high: cell, low: air, drop }) }
    if drop < 0 {
      prove is_step(field, Step { high: air, low: cell, drop: -drop })
    }
  }
}

// The panel never contradicts the table above it.
pub proof fn no_parts_figure_is_above_the_strongest_field(field: Field, named: NamedSheet) {
  require named.sheet == field.wiring.sheet
  claim every step in steepest_steps(field) {
    every row in fields_at_parts(field, named.names) {
      if row.peak is some(peak) { peak.figure.digits <= digits_of(field, step) }
    }
  }

  prove every cell: Size {
    every air: Size { is_no_steeper(field, cell, air) }
  } by {
    no_step_rounds_to_more(field, cell, air)
  }
}

// For each cell, its steepest step as a fraction of the steepest on the sheet.
pub fn steepness_of(field: Field) -> List<F64> {
  var drops = List.filled(field.wiring.sheet.cells.size, 0)
  for step in steps_of(field) {
    if step.drop <= faintest_drop(field.span) { continue }
    for cell in [step.high, step.low] { drops[cell] = max(drops[cell], step.drop) }
  }

  most = max(drops.max() else 0, 1)
  drops.map(drop => F64(drop) / F64(most))
}

// The cells that a spark runs through, from the highest. It goes both ways from the step, by the
// steepest way, until it meets a conductor.
pub fn spark_through(field: Field, step: Step) -> List<Size> {
  climb(field, step.high, 1).reversed() + climb(field, step.low, -1)
}

// `sign` is 1 to go uphill, and -1 to go down.
fn climb(field: Field, start: Size, sign: Int) -> List<Size> {
  var path: List<Size> = [start], cell = start
  while field.wiring.sheet.cells[cell] is :blank {
    next = field.wiring.inputs[cell].max_by(other => sign * height(field, other)) else break
    if sign * height(field, next) <= sign * height(field, cell) { break }
    path.push(next)
    cell = next
  }

  path
}

fn height(field: Field, cell: Size) -> Int {
  field.reading(cell) else panic("a cell that has a number averages only others that do")
}
