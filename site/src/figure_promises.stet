// The page's rules, stated again for the figures that a viewer reads, which are rounded.
import ./field { Field }
import ./figures { Figure, Places, last_digit, rounding_stops_at }
import ./labels { Decimals, Room, figure_in, label_of, next_figure_in, places_for }
import ./promises { every_number_is_between_two_typed_voltages }
import ./sheet { Sheet }
import ./span { Span, is_typed_on }
import ./volts { Nanovolts }

spec fn is_between_typed_voltages(figure: Figure, sheet: Sheet) -> Bool {
  (any content in sheet.cells {
    content is :typed(low) and low.nanovolts() <= figure.nanovolts()
  })
    and any content in sheet.cells {
      content is :typed(high) and figure.nanovolts() <= high.nanovolts()
    }
}

pub proof fn no_figure_is_past_the_typed_voltages(field: Field, cell: Size, room: Room) {
  require cell < field.wiring.sheet.cells.size
  claim if figure_in(field, cell, room) is some(figure) {
    is_between_typed_voltages(figure, field.wiring.sheet)
  }

  claim if next_figure_in(field, cell) is some(figure) {
    is_between_typed_voltages(figure, field.wiring.sheet)
  }

  every_number_is_between_two_typed_voltages(field, cell)

  // Both numbers are in the span, and rounding can't take either past its ends.
  if field.reading(cell) is not none {
    no_figure_is_rounded_past_any_typed_voltage(field, cell, room, field.span.low)
    no_figure_is_rounded_past_any_typed_voltage(field, cell, room, field.span.high)
  }
}

spec fn stops_at(typed: Int, figure: Figure, value: Int) -> Bool {
  (if typed <= value { typed <= figure.nanovolts() })
    and if value <= typed { figure.nanovolts() <= typed }
}

pub proof fn no_figure_is_rounded_past_any_typed_voltage(
  field: Field,
  cell: Size,
  room: Room,
  typed: Nanovolts,
) {
  require cell < field.wiring.sheet.cells.size and is_typed_on(field.wiring.sheet, typed)
  claim if field.reading(cell) is some(value) {
    figure_in(field, cell, room) is some(figure) and stops_at(typed, figure, value)
  }

  claim if field.next_reading(cell) is some(next) {
    next_figure_in(field, cell) is some(figure) and stops_at(typed, figure, next)
  }

  // Either the figure has decimals enough for every typed voltage, or it was tried against each.
  if field.reading(cell) is some(value)
      and figure_in(field, cell, room) is some(figure)
      and figure.places >= field.span.places {
    rounding_stops_at(typed, value, figure.places)
  }

  if field.next_reading(cell) is some(next) {
    rounding_stops_at(typed, next, places_for(field.span, :panel))
  }
}

pub proof fn a_typed_voltage_is_never_rounded(field: Field, cell: Size, room: Room) {
  require cell < field.wiring.sheet.cells.size
  claim if field.wiring.sheet.cells[cell] is :typed(voltage) {
    figure_in(field, cell, room) is some(figure) and figure.nanovolts() == voltage.nanovolts()
  }

  claim if field.wiring.sheet.cells[cell] is :typed(_) {
    figure_in(field, cell, room) == figure_in(field, cell, :grid(:auto))
  }
}

pub proof fn a_figure_is_its_number_rounded(field: Field, cell: Size, room: Room) {
  require cell < field.wiring.sheet.cells.size
  claim match field.reading(cell) {
    some(value) => figure_in(field, cell, room) is some(figure) and figure.is_rounding_of(value)
    none => figure_in(field, cell, room) is none
  }

  claim if field.next_reading(cell) is some(value) {
    next_figure_in(field, cell) is some(figure) and figure.is_rounding_of(value)
  }
}

spec fn passes_a_typed_voltage(figure: Figure, value: Int, sheet: Sheet) -> Bool {
  any content in sheet.cells {
    content is :typed(voltage) and not stops_at(voltage.nanovolts(), figure, value)
  }
}

// A cell has more only if each smaller count, from the chosen one up, would pass a typed voltage.
pub proof fn a_cell_has_the_chosen_decimals(
  field: Field,
  cell: Size,
  decimals: Decimals,
  chosen: Places,
) {
  spec sheet = field.wiring.sheet

  require cell < sheet.cells.size and sheet.cells[cell] is :blank | :metal
  require (decimals, chosen) is (:zero, 0) | (:one, 1) | (:two, 2)

  claim if field.reading(cell) is some(value) {
    figure_in(field, cell, :grid(decimals)) is some(figure)
      and figure == Figure.nearest(value, figure.places)
      and chosen <= figure.places <= 2
      and every fewer in chosen..figure.places {
        passes_a_typed_voltage(Figure.nearest(value, fewer), value, sheet)
      }
  }
}

// About three digits, but no fewer decimals than a typed voltage has.
spec fn usual_places(span: Span) -> Int {
  largest = max(span.low.abs(), span.high.abs())
  max([1, 10, 100].count(volts => largest <= volts * 1_000_000_000), span.places)
}

pub proof fn auto_and_the_panel_have_their_usual_decimals(field: Field, cell: Size) {
  require cell < field.wiring.sheet.cells.size and field.wiring.sheet.cells[cell] is :blank | :metal
  claim if field.reading(cell) is some(value) {
    figure_in(field, cell, :grid(:auto)) == Figure.nearest(value, usual_places(field.span))
      and figure_in(field, cell, :panel) == Figure.nearest(value, usual_places(field.span) + 1)
  }
}

pub proof fn touching_metal_has_one_figure(field: Field, a: Size, b: Size, room: Room) {
  spec sheet = field.wiring.sheet

  require sheet.shape.touch(a, b) and sheet.cells[a] is :metal and sheet.cells[b] is :metal

  claim figure_in(field, a, room) == figure_in(field, b, room)
}

pub proof fn a_cell_shows_its_figure_or_is_marked_undetermined(
  field: Field,
  cell: Size,
  decimals: Decimals,
) {
  require cell < field.wiring.sheet.cells.size
  claim if field.wiring.is_undetermined[cell] { label_of(field, cell, decimals) == "?" }
  claim if field.wiring.sheet.cells[cell] is :insulator { label_of(field, cell, decimals) == "" }
  claim if figure_in(field, cell, :grid(decimals)) is some(figure) {
    label_of(field, cell, decimals) == figure.text()
  }
}
