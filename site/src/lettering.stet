// How large the grid's numbers are written.
import ./field { Field }
import ./labels { Decimals, label_of }

// Browsers lay out very small text badly, so text is drawn this many times too large and scaled
// down.
pub const text_scale = 40.0

// The middle of a line or a column, at that scale.
pub fn text_middle(position: Int) -> F64 { (F64(position) + 0.5) * text_scale }

// A cell's text and the size of its type, where the cell is `text_scale` wide.
pub data Lettering { text: Text, size: Int }

pub fn lettering_of(field: Field, cell: Size, decimals: Decimals) -> Lettering {
  text = label_of(field, cell, decimals)
  is_rounded = field.wiring.has_voltage(cell) and field.wiring.sheet.cells[cell] is not :typed(_)
  Lettering { size: size_for(if is_rounded { decimals } else { :auto }, text.char_count()), text }
}

// The height of the gap that contours and the spark leave round it.
pub fn Lettering.clear_height(self) -> F64 {
  if @text.is_empty() { 0.0 } else { F64(@size) + 1.0 }
}

// A digit or a minus sign is about this many ems wide, and a decimal point is half as wide.
const digit_ems = 0.64

// The gap's margins on the left and the right, together.
const side_margins = 3.0

// The width of that gap. It's never wider than its cell, since two that overlapped would cancel
// out.
pub fn Lettering.clear_width(self) -> F64 {
  ems = digit_ems * F64(@text.char_count()) - if @text.has('.') { digit_ems / 2.0 } else { 0.0 }
  min((ems * F64(@size)).ceil() + side_margins, text_scale)
}

// The tallest such gap in each row, in cells.
pub fn row_heights(letterings: [Lettering], width: Int) -> List<F64> {
  letterings.chunks(width)
    .map(row => (row.map(lettering => lettering.clear_height()).max() else 0.0) / text_scale)
}

// `size` is in the same units as a Lettering's. `digit_height` is how much of a cell's height the
// digits take at that size, with a little to spare.
table TypeSize | size: Int | digit_height: F64 {
  large        | 20        | 0.45
  medium       | 18        | 0.41
  usual        | 14        | 0.34
}

table largest_at(decimals: Decimals) -> TypeSize {
  :zero         => :large
  :one          => :medium
  :two or :auto => :usual
}

// A long number gets smaller type, so that its size times its characters is no more than this.
const max_size_by_characters = 68

fn size_for(decimals: Decimals, characters: Int) -> Int {
  fitting = match characters {
    0..=2 => TypeSize.large.size
    3 => TypeSize.medium.size
    else => min(TypeSize.usual.size, max_size_by_characters / characters)
  }

  min(fitting, largest_at(decimals).size)
}

// How much of a cell's height the tallest digits take at this choice. The names keep clear of it.
pub fn number_height(decimals: Decimals) -> F64 { largest_at(decimals).digit_height }
