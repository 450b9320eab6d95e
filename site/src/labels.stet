// What's written for a cell, in the grid and in the panel beside it.
import ./field { Field }
import ./figures { Figure, Places, last_digit }
import ./span { Span }
import ./volts { Amount, Nanovolts, nanovolts_in_volt }

// How many decimals the person has chosen for the grid.
pub table Decimals | label: Str | places: Places? {
  auto             | "Auto"     | none
  zero             | "0"        | 0
  one              | "1"        | 1
  two              | "2"        | 2
}

pub type Room = grid(Decimals) | panel

// The panel has room for one more decimal than a cell of the grid has on Auto.
pub fn places_for(span: Span, room: Room) -> Places {
  claim if room is :grid(:auto) | :panel { last_digit(span.places) % last_digit(result) == 0 }

  match room {
    :grid(decimals) => decimals.places else auto_places(span)
    :panel => auto_places(span) + 1
  }
}

// About three digits fit in a cell. But it never has fewer decimals than a typed voltage, since
// a number that's near that voltage could then be rounded past it.
fn auto_places(span: Span) -> Places {
  max(places_that_fit(max(span.low.abs(), span.high.abs())), span.places)
}

fn places_that_fit(largest: Nanovolts) -> Places {
  if largest > 100 * nanovolts_in_volt { return 0 }
  if largest > 10 * nanovolts_in_volt { return 1 }
  if largest > nanovolts_in_volt { 2 } else { 3 }
}

// If the chosen decimals would round a number past a typed voltage, it gets as many more as it
// needs.
fn rounded(number: Nanovolts, span: Span, room: Room) -> Figure {
  claim result == Figure.nearest(number, result.places)
  claim places_for(span, room) <= result.places <= max(places_for(span, room), span.places)
  claim result.places >= span.places or not rounds_past_a_voltage(number, result.places, span)
  claim every fewer in places_for(span, room)..result.places {
    rounds_past_a_voltage(number, fewer, span)
  }

  var places = places_for(span, room)
  while places < span.places and rounds_past_a_voltage(number, places, span) { places += 1 }
  Figure.nearest(number, places)
}

fn rounds_past_a_voltage(number: Nanovolts, places: Places, span: Span) -> Bool {
  shown = Figure.nearest(number, places).digits * last_digit(places)
  span.voltages.any(typed => number <= typed < shown or shown < typed <= number)
}

// A typed voltage is never rounded.
pub fn figure_in(field: Field, cell: Size, room: Room) -> Figure? {
  if field.wiring.sheet.cells[cell] is :typed(voltage) { return voltage.figure() }
  rounded(try field.reading(cell), field.span, room)
}

// Any other voltage in the panel, such as a sum or a step, is rounded just as the cells' are.
pub fn panel_figure(field: Field, nanovolts: Amount) -> Figure {
  Figure.nearest(nanovolts, places_for(field.span, :panel))
}

// What the next sweep will write in a cell, as the panel gives it.
pub fn next_figure_in(field: Field, cell: Size) -> Figure? {
  panel_figure(field, try field.next_reading(cell))
}

// The text in a cell of the grid.
pub fn label_of(field: Field, cell: Size, decimals: Decimals) -> Text {
  if field.wiring.is_undetermined[cell] { return "?" }
  (figure_in(field, cell, :grid(decimals)) else return "").text()
}
