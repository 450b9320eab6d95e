// How large the grid's numbers are written.
import ./field { Field }
import ./labels { Decimals, label_of }

// Browsers lay out very small text badly, so text is drawn this many times too large and scaled
// down.
pub const text_scale = 40.0

// A cell's text and the size of its type, where the cell is `text_scale` wide.
pub data Lettering { text: Text, size: Int }

pub fn lettering_of(field: Field, cell: Size, decimals: Decimals) -> Lettering {
  text = label_of(field, cell, decimals)
  is_rounded = field.wiring.has_voltage(cell) and field.wiring.sheet.cells[cell] is not :typed(_)
  Lettering { size: size_for(if is_rounded { decimals } else { :auto }, text.char_count()), text }
}

// The height of the gap that contours and the spark leave round it.
pub fn Lettering.clear_height(self) -> F64 {
  if @text.is_empty() { 0.0 } else { F64(@size) + 1.0 }
}

// The tallest such gap in each row, in cells.
pub fn row_heights(letterings: [Lettering], width: Int) -> List<F64> {
  letterings.chunks(width)
    .map(row => (row.map(lettering => lettering.clear_height()).max() else 0.0) / text_scale)
}

table size_for(decimals: Decimals, characters: Int) -> Int {
  :zero         | 1..=2 => 20
  :zero or :one | 3     => 18
  _             | _     => min(14, 68 / max(characters, 1))
}

// How much of a cell's height the tallest digits take at this choice, with a little to spare.
pub table number_height(decimals: Decimals) -> F64 {
  :zero         => 0.45
  :one          => 0.41
  :two or :auto => 0.34
}
