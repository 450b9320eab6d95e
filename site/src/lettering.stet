// How large the grid's numbers are written.
import ./field { Field }
import ./labels { Decimals, label_of }

// Browsers lay out very small text badly, so text is drawn this many times too large and scaled
// down.
pub const text_scale = 40.0

// A cell's text and the size of its type, where the cell is `text_scale` wide.
pub data Lettering { text: Text, size: Int }

pub fn lettering_of(field: Field, cell: Size, decimals: Decimals) -> Lettering {
  text = label_of(field, cell, decimals)
  is_rounded = field.wiring.has_voltage(cell) and field.wiring.sheet.cells[cell] is not :typed(_)
  Lettering { size: size_for(if is_rounded { decimals } else { :auto }, text.char_count()), text }
}

table size_for(decimals: Decimals, characters: Int) -> Int {
  :zero         | 1..=2 => 20
  :zero or :one | 3     => 18
  _             | _     => min(14, 68 / max(characters, 1))
}

// How much of a cell's height the tallest digits take at this choice, with a little to spare.
pub table number_height(decimals: Decimals) -> F64 {
  :zero         => 0.45
  :one          => 0.41
  :two or :auto => 0.34
}
