// The voltages that are typed on a sheet, the lowest and the highest of them, and the most decimals
// that any has.
import ./figures { Places, last_digit, places_needed }
import ./sheet { Sheet }
import ./volts { Nanovolts }

pub data Span { voltages: List<Nanovolts>, low: Nanovolts, high: Nanovolts, places: Places }
  where low <= high and places <= 2

pub fn Span.has(self, value: Int) -> Bool { @low <= value <= @high }

pub fn Span.nearest(self, value: Int) -> Nanovolts { value.clamp(@low, @high) }

pub spec fn is_typed_on(sheet: Sheet, value: Int) -> Bool {
  any content in sheet.cells { content is :typed(voltage) and voltage.nanovolts() == value }
}

pub spec fn Span.fits(self, sheet: Sheet) -> Bool {
  (every voltage in @voltages { is_typed_on(sheet, voltage) }) and every content in sheet.cells {
    if content is :typed(voltage) {
      @has(voltage.nanovolts())
        and @voltages.has(voltage.nanovolts())
        and is_typed_on(sheet, @low)
        and is_typed_on(sheet, @high)
        and voltage.nanovolts() % last_digit(@places) == 0
    }
  }
}

// A sheet that has no typed voltage spans just zero.
pub fn span_of(sheet: Sheet) -> Span {
  claim result.fits(sheet)

  // A sheet gets no more decimals than one of its voltages needs.
  claim result.places == 0 or any content in sheet.cells {
    content is :typed(voltage) and voltage.nanovolts() % last_digit(result.places - 1) != 0
  }

  typed = sheet.cells.filter_map(content => content.nanovolts())
  places = typed.map(places_needed).max() else 0
  Span { voltages: Set.of(typed).keys(), low: typed.min() else 0, high: typed.max() else 0, places }
}

// How far a value is from the lowest voltage to the highest, from 0 to 1.
pub fn Span.fraction(self, value: Int) -> F64 {
  if @low == @high { 0.5 } else { F64(value - @low) / F64(Int(@high) - @low) }
}
