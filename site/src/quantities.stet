// Numbers with their units, as the side panel and the line under the grid write them.
import ./field { Field }
import ./figures { Figure, count_of, half_slack }
import ./labels { panel_figure }
import ./volts { Amount, to_volts }

// A voltage that's been worked out, rounded just as the panel's cells are.
pub fn panel_volts(field: Field, nanovolts: Amount) -> Text {
  "{panel_figure(field, nanovolts).text()} V"
}

// The key's voltages aren't rounded, since the contours' spacing may need more decimals than a
// Figure has. A float holds all of their digits.
pub fn exact_volts(nanovolts: Amount) -> Text { "{to_volts(nanovolts)} V".replace("-", "−") }

// The size of a sweep's change, in the unit that suits it. The tenths of a microvolt get no slack
// at a half, where ten nanovolts would be a tenth of the last digit.
pub fn change_in_volts(nanovolts: Amount) -> Text {
  match nanovolts {
    0..=999 => "{nanovolts} nV"
    1_000..=999_999 => "{tenths(count_of(100, nanovolts, 0))} µV"
    1_000_000..=99_999_999 => "{tenths(count_of(100_000, nanovolts, half_slack))} mV"
    else => "{Figure.nearest(nanovolts, 2).text()} V"
  }
}

fn tenths(digits: Int) -> Text { Figure { digits, places: 1 }.text() }

// In billionths of a percent. Floats may leave an exact half just short of one.
const percent_slack = 10

pub fn percentage(fraction: F64) -> Text {
  billionths = (fraction * 100.0 * 1e9).round().to_int_clamped()
  "{Figure { digits: count_of(10_000_000, billionths, percent_slack), places: 2 }.text()}%"
}
