// Numbers as they're written for a viewer. They're rounded in whole numbers and not in floats, so
// that what the digits say can be proved.
import ./volts { Amount, Nanovolts, nanovolts_in_volt }

pub type Places = Int where 0 <= it <= 4

// How many nanovolts a figure's last digit counts.
pub table last_digit(places: Places) -> Int {
  0    => 1_000_000_000
  1    => 100_000_000
  2    => 10_000_000
  3    => 1_000_000
  else => 100_000
}

claim every places: Places { last_digit(places) * pow10(places) == 1_000_000_000 }

// A number with so many decimals. In −12.50, `digits` is -1250 and `places` is 2. It may be in any
// unit, but the functions that speak of nanovolts take it to be in volts.
pub data Figure { digits: Int, places: Places }

// What the figure says, which may not be just the number that it was made from.
pub spec fn Figure.nanovolts(self) -> Int { @digits * last_digit(@places) }

// Whether it's the nearest figure, where anything within ten nanovolts of a half goes away from
// zero.
pub spec fn Figure.is_rounding_of(self, nanovolts: Int) -> Bool {
  outward = if nanovolts < 0 { nanovolts - @nanovolts() } else { @nanovolts() - nanovolts }
  -last_digit(@places) < 2 * (outward - 10) <= last_digit(@places)
}

// Sweeps drop fractions of a nanovolt, so an exact half may have come out just short of one.
pub const half_slack = 10

pub fn Figure.nearest(nanovolts: Amount, places: Places) -> Figure {
  claim never panics
  claim result.places == places
  claim result.is_rounding_of(nanovolts)

  Figure { digits: count_of(last_digit(places), nanovolts, half_slack), places }
}

// The nearest whole number of units. Anything within `slack` of a half goes away from zero.
pub fn count_of(unit: Int, number: Amount, slack: Int) -> Int {
  count = (number.abs() + unit / 2 + slack) / unit
  if number < 0 { -count } else { count }
}

// Rounding doesn't take a number past a bound that has no more decimals than the figure.
pub proof fn rounding_stops_at(bound: Int, nanovolts: Nanovolts, places: Places) {
  require bound % last_digit(places) == 0
  claim if bound <= nanovolts { bound <= Figure.nearest(nanovolts, places).nanovolts() }
  claim if nanovolts <= bound { Figure.nearest(nanovolts, places).nanovolts() <= bound }
}

// The fewest decimals that write a typed voltage without rounding it.
pub fn places_needed(nanovolts: Nanovolts) -> Places {
  claim result <= 2
  claim if nanovolts % last_digit(2) == 0 { nanovolts % last_digit(result) == 0 }

  if nanovolts % last_digit(0) == 0 { 0 } else if nanovolts % last_digit(1) == 0 { 1 } else { 2 }
}

// It has a true minus sign, and zero has none.
pub fn Figure.text(self) -> Text {
  claim result == (if @digits < 0 { "−" } else { "" }) + fixed_point_text(@digits.abs(), @places)

  sign = if @digits < 0 { "−" } else { "" }
  if @places == 0 { return "{sign}{@digits.abs()}" }
  in_volt = nanovolts_in_volt / last_digit(@places)
  "{sign}{@digits.abs() / in_volt}.{(@digits.abs() % in_volt).zero_pad(@places)}"
}
