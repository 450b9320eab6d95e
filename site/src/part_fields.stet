// The field at each part, which is the steepest step between one of its cells and a blank neighbor.
import ./field { Field }
import ./figures { Figure }
import ./labels { places_for }
import ./names { Name, parts_in }

// A step to or from the blank cell `at`, up or down, as the panel writes it.
pub data Peak { figure: Figure, at: Size }

// Whether a cell of the part touches `air`, which is blank, and both have a number.
pub spec fn is_step(field: Field, names: [Name?], name: Name, cell: Size, air: Size) -> Bool {
  field.wiring.sheet.shape.touch(cell, air)
    and cell < names.size
    and names[cell] == name
    and field.wiring.sheet.cells[air] is :blank
    and field.reading(cell) is not none
    and field.reading(air) is not none
}

pub spec fn figure_between(field: Field, a: Size, b: Size) -> Figure {
  fall = Int(field.reading(a) else 0) - (field.reading(b) else 0)
  Figure.nearest(fall.abs(), places_for(field.span, :panel))
}

// Whether it's a real step at the part's surface, and none there is steeper, or as steep and
// earlier in reading order. A part has no peak only if it has no step.
pub spec fn is_peak_of(peak: Peak?, field: Field, names: [Name?], name: Name) -> Bool {
  (if peak is some(top) {
    any cell in 0..names.size {
      is_step(field, names, name, cell, top.at)
        and top.figure == figure_between(field, cell, top.at)
    }
  })
    and every cell in 0..names.size {
      every air in 0..names.size {
        if is_step(field, names, name, cell, air) {
          digits = figure_between(field, cell, air).digits
          peak is some(top)
            and (digits < top.figure.digits or (digits == top.figure.digits and top.at <= air))
        }
      }
    }
}

// Of two steps that round to the same figure, the one that's first in reading order is taken.
fn higher(a: Peak?, b: Peak?) -> Peak? {
  first = a else return b
  second = b else return a
  if (-second.figure.digits, second.at) < (-first.figure.digits, first.at) { b } else { a }
}

fn step_between(field: Field, cell: Size, air: Size) -> Peak? {
  if field.wiring.sheet.cells[air] is not :blank { return none }
  fall = Int(try field.reading(cell)) - (try field.reading(air))
  Peak { figure: Figure.nearest(fall.abs(), places_for(field.span, :panel)), at: air }
}

fn peak_of(field: Field, names: [Name?], name: Name) -> Peak? {
  require names.size == field.wiring.sheet.cells.size
  claim is_peak_of(result, field, names, name)

  var peak: Peak? = none
  for cell, other in names {
    if other != name { continue }
    for air in field.wiring.sheet.shape.neighbors(cell) {
      peak = higher(peak, step_between(field, cell, air))
    }
  }

  peak
}

// A part has no peak if it has no blank neighbor with a number.
pub data PartField { name: Name, peak: Peak? }

// A dash ranks below zero.
fn PartField.rank(self) -> Int { @peak?.figure.digits else -1 }

// The largest figure comes first, and equal ones go in order of their parts' first cells.
pub fn fields_at_parts(field: Field, names: [Name?]) -> List<PartField> {
  require names.size == field.wiring.sheet.cells.size
  claim every row in result {
    names.has(row.name) and is_peak_of(row.peak, field, names, row.name)
  }

  claim every name in names {
    name is none or any row in result { name == row.name }
  }

  claim every at in 1..result.size {
    if result[at].peak is some(lower) {
      result[at - 1].peak is some(upper) and lower.figure.digits <= upper.figure.digits
    }
  }

  parts_in(names)
    .map(name => PartField { name, peak: peak_of(field, names, name) })
    .sorted_by(row => -row.rank())
}

// One figure divided by another that has the same decimals, to two decimals with halves rounded up.
pub fn ratio_of(peak: Peak?, baseline: Peak?) -> Figure? {
  claim (result is none) == (peak is none or (baseline?.figure.digits else 0) <= 0)
  claim if result is some(ratio) and peak is some(over) and baseline is some(under) {
    ratio.places == 2
      and (2 * ratio.digits - 1) * under.figure.digits <= 200 * over.figure.digits
      and 200 * over.figure.digits < (2 * ratio.digits + 1) * under.figure.digits
  }

  (over, under) = ((try peak).figure.digits, (try baseline).figure.digits)
  if under <= 0 { return none }
  Figure { digits: (200 * over + under).floor_div(2 * under), places: 2 }
}
