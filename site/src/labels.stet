// What's written for a cell, in the grid and in the panel beside it.
import ./field { Field }
import ./figures { Figure, Places, last_digit }
import ./span { Span }
import ./volts { Amount, Nanovolts, nanovolts_in_volt }

// The panel has room for one more decimal than a cell of the grid has.
pub type Room = grid | panel

// About three digits fit in a cell. But it never has fewer decimals than a typed voltage, since
// a number that's near that voltage could then be rounded past it.
pub fn places_for(span: Span, room: Room) -> Places {
  claim last_digit(span.places) % last_digit(result) == 0

  fitting = places_that_fit(max(span.low.abs(), span.high.abs()))
  in_grid = max(fitting, span.places)
  if room is :panel { in_grid + 1 } else { in_grid }
}

fn places_that_fit(largest: Nanovolts) -> Places {
  if largest > 100 * nanovolts_in_volt { return 0 }
  if largest > 10 * nanovolts_in_volt { return 1 }
  if largest > nanovolts_in_volt { 2 } else { 3 }
}

// A typed voltage is never rounded.
pub fn figure_in(field: Field, cell: Size, room: Room) -> Figure? {
  if field.wiring.sheet.cells[cell] is :typed(voltage) { return voltage.figure() }
  Figure.nearest(try field.reading(cell), places_for(field.span, room))
}

// What the next sweep will write in a cell, as the panel gives it.
pub fn next_figure_in(field: Field, cell: Size) -> Figure? {
  Figure.nearest(try field.next_reading(cell), places_for(field.span, :panel))
}

// Any other voltage in the panel, which has to be rounded just as the cells' are.
pub fn amount_in(field: Field, nanovolts: Amount) -> Text {
  Figure.nearest(nanovolts, places_for(field.span, :panel)).text()
}

// The text in a cell of the grid.
pub fn label_of(field: Field, cell: Size) -> Text {
  if field.wiring.is_undetermined[cell] { return "?" }
  (figure_in(field, cell, :grid) else return "").text()
}
