// Voltages, as they're typed and as they're worked out.
import ./figures { Figure, places_needed }

pub const max_volts = 10_000
const max_hundredths = max_volts * 100
const nanovolts_in_hundredth = 10_000_000
pub const nanovolts_in_volt = 100 * nanovolts_in_hundredth

// The sweeps count in whole nanovolts. Unlike a float, that can't be rounded past a typed voltage,
// and it stops changing altogether in the end.
pub type Nanovolts = Int where -max_volts * nanovolts_in_volt <= it <= max_volts * nanovolts_in_volt

// A sum or a difference of voltages, which may be far larger than any one of them.
pub type Amount = Int where -1_000_000_000_000_000_000 <= it <= 1_000_000_000_000_000_000

pub type Hundredths = Int where -max_hundredths <= it <= max_hundredths

// A voltage that someone has typed.
pub data Voltage { hundredths: Hundredths }

type TwoPlaces = Decimal(2)

// Reads an entry such as "12.5", "−3" or "+100 V".
pub fn Voltage.read(entry: Str) -> Voltage? {
  plain = entry.trim().lower_ascii().replace("−", "-")
  number = (plain.strip_suffix("v") else plain).trim()
  Voltage { hundredths: try Hundredths.of((try TwoPlaces.read(number)).units) }
}

pub fn Voltage.nanovolts(self) -> Nanovolts {
  claim result * 100 == @hundredths * 1_000_000_000

  @hundredths * nanovolts_in_hundredth
}

pub fn Voltage.volts(self) -> F64 { F64(@hundredths) / 100.0 }

// Every digit that was typed, but for zeros at the end of its decimals.
pub fn Voltage.figure(self) -> Figure {
  claim result.nanovolts() == @nanovolts()

  Figure.nearest(@nanovolts(), places_needed(@nanovolts()))
}

pub fn Voltage.label(self) -> Text { @figure().text() }

// The same digits, with a minus sign that a spreadsheet reads too.
pub fn Voltage.entry(self) -> Text { @label().replace("−", "-") }

pub fn to_volts(nanovolts: Int) -> F64 { F64(nanovolts) / F64(nanovolts_in_volt) }

pub fn to_nanovolts(volts: F64) -> Int { (volts * F64(nanovolts_in_volt)).round().to_int_clamped() }
