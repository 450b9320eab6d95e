// The page's rules, stated again for the figures that a viewer reads, which are rounded.
import ./field { Field }
import ./figures { Figure, last_digit, rounding_stops_at }
import ./labels { Decimals, Room, figure_in, label_of, next_figure_in, places_for }
import ./promises { every_number_is_between_two_typed_voltages }
import ./sheet { Sheet }
import ./span { is_typed_on }
import ./volts { Nanovolts }

spec fn is_between_typed_voltages(figure: Figure, sheet: Sheet) -> Bool {
  (any content in sheet.cells {
    content is :typed(low) and low.nanovolts() <= figure.nanovolts()
  })
    and any content in sheet.cells {
      content is :typed(high) and figure.nanovolts() <= high.nanovolts()
    }
}

pub proof fn no_figure_is_past_the_typed_voltages(field: Field, cell: Size, room: Room) {
  require cell < field.wiring.sheet.cells.size
  claim if figure_in(field, cell, room) is some(figure) {
    is_between_typed_voltages(figure, field.wiring.sheet)
  }

  claim if next_figure_in(field, cell) is some(figure) {
    is_between_typed_voltages(figure, field.wiring.sheet)
  }

  every_number_is_between_two_typed_voltages(field, cell)

  // Both numbers are in the span, and rounding can't take either out of it.
  if field.reading(cell) is some(value) { rounding_keeps_to_the_span(field, value, room) }
  if field.next_reading(cell) is some(next) { rounding_keeps_to_the_span(field, next, :panel) }
}

proof fn rounding_keeps_to_the_span(field: Field, value: Nanovolts, room: Room) {
  spec sheet = field.wiring.sheet
  spec span = field.span

  require is_typed_on(sheet, span.low) and is_typed_on(sheet, span.high) and span.has(value)

  claim is_between_typed_voltages(Figure.nearest(value, places_for(span, room)), sheet)

  rounding_stops_at(span.low, value, places_for(span, room))
  rounding_stops_at(span.high, value, places_for(span, room))
}

spec fn stops_at(typed: Int, figure: Figure, value: Int) -> Bool {
  (if typed <= value { typed <= figure.nanovolts() })
    and if value <= typed { figure.nanovolts() <= typed }
}

pub proof fn no_figure_is_rounded_past_any_typed_voltage(
  field: Field,
  cell: Size,
  room: Room,
  typed: Nanovolts,
) {
  require cell < field.wiring.sheet.cells.size and is_typed_on(field.wiring.sheet, typed)
  claim if field.reading(cell) is some(value) {
    figure_in(field, cell, room) is some(figure) and stops_at(typed, figure, value)
  }

  claim if field.next_reading(cell) is some(next) {
    next_figure_in(field, cell) is some(figure) and stops_at(typed, figure, next)
  }

  if field.reading(cell) is some(value) {
    rounding_stops_at(typed, value, places_for(field.span, room))
  }

  if field.next_reading(cell) is some(next) {
    rounding_stops_at(typed, next, places_for(field.span, :panel))
  }
}

pub proof fn a_typed_voltage_is_never_rounded(field: Field, cell: Size, room: Room) {
  require cell < field.wiring.sheet.cells.size
  claim if field.wiring.sheet.cells[cell] is :typed(voltage) {
    figure_in(field, cell, room) is some(figure) and figure.nanovolts() == voltage.nanovolts()
  }
}

spec fn is_nearest_to(figure: Figure, value: Int) -> Bool {
  2 * (figure.nanovolts() - value).abs() <= last_digit(figure.places)
}

pub proof fn a_figure_is_its_number_rounded(field: Field, cell: Size, room: Room) {
  require cell < field.wiring.sheet.cells.size
  claim match field.reading(cell) {
    some(value) => figure_in(field, cell, room) is some(figure) and is_nearest_to(figure, value)
    none => figure_in(field, cell, room) is none
  }

  claim if field.next_reading(cell) is some(value) {
    next_figure_in(field, cell) is some(figure) and is_nearest_to(figure, value)
  }
}

pub proof fn touching_metal_has_one_figure(field: Field, a: Size, b: Size, room: Room) {
  spec sheet = field.wiring.sheet

  require sheet.shape.touch(a, b) and sheet.cells[a] is :metal and sheet.cells[b] is :metal

  claim figure_in(field, a, room) == figure_in(field, b, room)
}

pub proof fn a_cell_shows_its_figure_or_is_marked_undetermined(
  field: Field,
  cell: Size,
  decimals: Decimals,
) {
  require cell < field.wiring.sheet.cells.size
  claim if field.wiring.is_undetermined[cell] { label_of(field, cell, decimals) == "?" }
  claim if field.wiring.sheet.cells[cell] is :insulator { label_of(field, cell, decimals) == "" }
  claim if figure_in(field, cell, :grid(decimals)) is some(figure) {
    label_of(field, cell, decimals) == figure.text()
  }
}
