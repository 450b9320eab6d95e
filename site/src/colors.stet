// The colors that stand for numbers.

pub data Color { red: F64, green: F64, blue: F64 }

fn rgb(red: F64, green: F64, blue: F64) -> Color { Color { red, green, blue } }

// From the lowest voltage to the highest. These are dark enough for white numbers to be read on.
pub const voltage_ramp = [
  rgb(16.0, 62.0, 122.0),
  rgb(26.0, 36.0, 88.0),
  rgb(66.0, 30.0, 92.0),
  rgb(136.0, 40.0, 78.0),
  rgb(180.0, 76.0, 36.0),
]

// From flat to steepest. It stays dark for most of the way, so that the steepest places stand out.
pub const steepness_ramp = [
  rgb(12.0, 14.0, 28.0),
  rgb(22.0, 22.0, 56.0),
  rgb(52.0, 26.0, 88.0),
  rgb(140.0, 34.0, 92.0),
  rgb(200.0, 84.0, 20.0),
]

// From the lowest voltage to the highest for electrodes, which are bright and have dark numbers.
pub const electrode_ramp = [
  rgb(140.0, 208.0, 255.0), rgb(216.0, 184.0, 250.0), rgb(255.0, 200.0, 110.0),
]

// The color that's this fraction of the way along a ramp.
pub fn color_along(ramp: [Color], fraction: F64) -> Color {
  position = fraction.clamp(0.0, 1.0) * F64(ramp.size - 1)
  stop = position.floor().to_int_clamped(0, ramp.size - 2)
  (from, to, part) = (ramp[stop], ramp[stop + 1], position - F64(stop))
  rgb(mix(from.red, to.red, part), mix(from.green, to.green, part), mix(from.blue, to.blue, part))
}

fn mix(from: F64, to: F64, part: F64) -> F64 { (from + (to - from) * part).round() }

expect color_along(voltage_ramp, 0.0) == voltage_ramp[0]
expect color_along(voltage_ramp, 1.0) == voltage_ramp[4]
expect color_along(voltage_ramp, 0.125) == rgb(21.0, 49.0, 105.0)
