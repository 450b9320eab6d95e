// The field at each part, which is the steepest step between one of its cells and a blank neighbor.
import ./field { Field }
import ./figures { Figure, last_digit }
import ./labels { panel_figure, places_for }
import ./names { Name, NamedSheet, is_met_before, parts_in }

// A step to or from the blank cell `at`, up or down, as the panel writes it.
pub data Peak { figure: Figure, at: Size }

// Whether a cell of the part touches `air`, which is blank, and both have a number.
spec fn is_at_surface(field: Field, names: [Name?], name: Name, cell: Size, air: Size) -> Bool {
  field.wiring.sheet.shape.touch(cell, air)
    and cell < names.size
    and names[cell] == name
    and field.wiring.sheet.cells[air] is :blank
    and field.reading(cell) is not none
    and field.reading(air) is not none
}

pub spec fn figure_between(field: Field, a: Size, b: Size) -> Figure {
  fall = Int(field.reading(a) else 0) - (field.reading(b) else 0)
  Figure.nearest(fall.abs(), places_for(field.span, :panel))
}

spec fn is_real(peak: Peak?, field: Field, names: [Name?], name: Name) -> Bool {
  if peak is some(top) {
    any cell in 0..names.size {
      is_at_surface(field, names, name, cell, top.at)
        and top.figure == figure_between(field, cell, top.at)
    }
  }
}

// Whether a step is no steeper than the peak, and if it's as steep, no earlier in reading order.
spec fn tops(peak: Peak?, field: Field, cell: Size, air: Size) -> Bool {
  digits = figure_between(field, cell, air).digits
  peak is some(top)
    and (digits < top.figure.digits or (digits == top.figure.digits and top.at <= air))
}

// Whether it's a real step at the part's surface, and tops all those from the cells before `end`.
spec fn is_peak_up_to(end: Int, peak: Peak?, field: Field, names: [Name?], name: Name) -> Bool {
  is_real(peak, field, names, name) and every cell in 0..end {
    every air in 0..names.size {
      if is_at_surface(field, names, name, cell, air) { tops(peak, field, cell, air) }
    }
  }
}

// Of two steps that round to the same figure, the one that's first in reading order is taken.
fn higher(a: Peak?, b: Peak?) -> Peak? {
  first = a else return b
  second = b else return a
  if (-second.figure.digits, second.at) < (-first.figure.digits, first.at) { b } else { a }
}

fn step_between(field: Field, cell: Size, air: Size) -> Peak? {
  if field.wiring.sheet.cells[air] is not :blank { return none }
  fall = Int(try field.reading(cell)) - (try field.reading(air))
  Peak { figure: panel_figure(field, fall.abs()), at: air }
}

fn peak_of(field: Field, names: [Name?], name: Name) -> Peak? {
  require names.size == field.wiring.sheet.cells.size
  claim is_peak_up_to(names.size, result, field, names, name)

  var peak: Peak? = none
  for cell, other in names {
    invariant is_peak_up_to(cell, peak, field, names, name)

    if other != name { continue }
    neighbors = field.wiring.sheet.shape.neighbors(cell)
    for done, air in neighbors {
      invariant is_peak_up_to(cell, peak, field, names, name)
      invariant every seen in neighbors[..done] {
        if is_at_surface(field, names, name, cell, seen) { tops(peak, field, cell, seen) }
      }

      peak = higher(peak, step_between(field, cell, air))
    }
  }

  peak
}

// A part has no peak if it has no blank neighbor with a number.
pub data PartField { name: Name, peak: Peak? }

// A dash ranks below zero.
fn PartField.rank(self) -> Int { @peak?.figure.digits else -1 }

// The largest figure comes first and dashes last. Equal ones go in order of their parts' first
// cells.
spec fn goes_above(a: PartField, b: PartField, names: [Name?]) -> Bool {
  if a.peak?.figure.digits == b.peak?.figure.digits { return is_met_before(a.name, b.name, names) }
  a.peak is some(upper) and if b.peak is some(lower) { lower.figure.digits < upper.figure.digits }
}

pub fn fields_at_parts(field: Field, names: [Name?]) -> List<PartField> {
  require names.size == field.wiring.sheet.cells.size
  claim every row in result {
    names.has(row.name) and is_peak_up_to(names.size, row.peak, field, names, row.name)
  }

  claim every name in names {
    name is none or any row in result { name == row.name }
  }

  claim every later in 0..result.size {
    every earlier in 0..later { goes_above(result[earlier], result[later], names) }
  }

  parts_in(names)
    .map(name => PartField { name, peak: peak_of(field, names, name) })
    .sorted_by(row => -row.rank())
}

// The table never understates a part. Whatever the rounding, no blank cell beside it is further
// from its voltage than the figure says, by more than half a last digit.
pub proof fn no_step_is_steeper_than_its_parts_figure(
  field: Field,
  named: NamedSheet,
  cell: Size,
  air: Size,
) {
  require named.sheet == field.wiring.sheet and named.sheet.shape.touch(cell, air)
  require named.sheet.cells[air] is :blank
  claim every row in fields_at_parts(field, named.names) {
    if named.names[cell] == row.name and field.reading(air) is some(outside) {
      field.reading(cell) is some(inside)
        and row.peak is some(peak)
        and 2 * ((outside - inside).abs() - peak.figure.nanovolts())
          <= last_digit(peak.figure.places)
    }
  }
}

// One figure divided by another that has the same decimals, to two decimals with halves rounded up.
pub fn ratio_of(peak: Peak?, baseline: Peak?) -> Figure? {
  claim (result is none) == (peak is none or (baseline?.figure.digits else 0) <= 0)
  claim if result is some(ratio) and peak is some(over) and baseline is some(under) {
    ratio.places == 2
      and (2 * ratio.digits - 1) * under.figure.digits <= 200 * over.figure.digits
      and 200 * over.figure.digits < (2 * ratio.digits + 1) * under.figure.digits
  }

  (over, under) = ((try peak).figure.digits, (try baseline).figure.digits)
  if under <= 0 { return none }
  Figure { digits: (200 * over + under).floor_div(2 * under), places: 2 }
}
