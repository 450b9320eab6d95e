// The voltages that contours are drawn at.
import ./sheet { Content, Sheet }
import ./span { Span }
import ./volts { to_volts }

// `step` is the voltage between one and the next, in nanovolts.
pub data Levels { step: Int, volts: List<F64> }

// The most bands that the contours cut the typed voltages' range into. There are fewer while the
// numbers are showing, so that those can still be read.
const max_bands_with_numbers = 12
const max_bands_alone = 25

pub fn levels_for(sheet: Sheet, span: Span, are_numbers_shown: Bool) -> Levels {
  if not are_numbers_shown { return round_levels(span, max_bands_alone) }
  levels_between_rows(sheet, span, max_bands_with_numbers)
    else round_levels(span, max_bands_with_numbers)
}

pub fn round_levels(span: Span, max_bands: Int) -> Levels {
  step = round_step(span, max_bands)
  levels_through(Int(span.low).floor_div(step) * step, step, span)
}

fn round_step(span: Span, max_bands: Int) -> Int {
  var step = 1
  loop {
    for multiple in [1, 2, 5] {
      if step * multiple * max_bands >= Int(span.high) - span.low { return step * multiple }
    }

    step *= 10
  }
}

// Between level plates a contour runs along the rows, and isn't drawn where it meets their numbers.
// These are a whole number of rows apart, and each is halfway between two rows' voltages.
fn levels_between_rows(sheet: Sheet, span: Span, max_bands: Int) -> Levels? {
  Gap { low, high, rows } = try gaps_of(sheet).max_by(gap => gap.rows)
  rows_apart = ((Int(span.high) - span.low) * rows).ceil_div((high - low) * max_bands)
  middle = low + (high - low) * (rows / 2 * 2 + 1) / (2 * rows)
  levels_through(middle, first_four_digits((high - low) * rows_apart / rows), span)
}

// The key has to give the step exactly, and this moves no contour by more than a fiftieth of a row.
fn first_four_digits(number: Int) -> Int {
  var unit = 1
  while number / unit >= 10_000 { unit *= 10 }
  number / unit * unit
}

// A flat patch that's just on a level differs from it in its last digits. Each level is moved a
// hair toward `anchor`, so that its line goes round the patch and doesn't scribble over it, and one
// along a plate's edge is on the blank side.
fn levels_through(anchor: Int, step: Int, span: Span) -> Levels {
  hair = step / 2000
  var volts = List<F64>()
  for count in (span.low - anchor).floor_div(step) + 1..(span.high - anchor).ceil_div(step) {
    volts.push(to_volts(anchor + count * step + if count < 0 { hair } else { -hair }))
  }

  Levels { step, volts }
}

// Two plates' voltages, in nanovolts, and how many rows apart they are.
data Gap { low: Int, high: Int, rows: Int }

// There are none unless the sheet has just level plates, which each fill most of their rows.
fn gaps_of(sheet: Sheet) -> List<Gap> {
  var gaps = List<Gap>(), above: Int? = none, rows = 0, last = Content.blank
  for row in sheet.cells.chunks(sheet.shape.width) {
    content = plate_in(row) else return []

    // A slab of metal has one voltage, so it counts as one row however thick it is.
    if not (content is :metal and last is :metal) { rows += 1 }
    last = content
    if content is :insulator { above = none }
    voltage: Int = content.nanovolts() else continue
    if above is some(other) and other != voltage and rows > 1 {
      gaps.push(Gap { low: min(other, voltage), high: max(other, voltage), rows })
    }

    (above, rows) = (voltage, 0)
  }

  gaps
}

// What the row is made of, or none if it has anything but air and one wide plate.
fn plate_in(row: [Content]) -> Content? {
  open = row.filter(content => content is not :insulator)
  if open.is_empty() { return :insulator }
  solid = open.filter(content => content is not :blank)
  first = solid.first() else return :blank
  if 2 * solid.size > open.size and solid.all(other => other == first) { first } else { none }
}
