// Lets a test draw its sheet.
import ./field { Field }
import ./shape { Shape }
import ./sheet { Content, Sheet }

// Each row has an entry for each cell, with a dot for a blank one, as in "100 . M I 0".
pub fn sheet_of(rows: [Str]) -> Sheet {
  cells = rows.flat_map(row => row.words().list().map(content_of))
  Sheet.of(Shape { width: cells.size / rows.size, height: rows.size }, cells)
    else panic("the rows are ragged")
}

pub fn settled(rows: [Str]) -> Field {
  var field = Field(sheet_of(rows))
  while field.sweep() {}
  field
}

fn content_of(word: Str) -> Content {
  if word == "." { :blank } else { Content.read(word) else panic("a cell can't be read") }
}

pub type SmallSide = Int where 1 <= it <= 6

// A generated sheet, which is blank but for its marks.
pub data Doodle { width: SmallSide, height: SmallSide, marks: List<(u8, Content)> }

pub fn Doodle.sheet(self) -> Sheet {
  shape = Shape { width: @width, height: @height }
  var cells = List.filled(shape.count(), Content.blank)
  for (place, content) in @marks { cells[Int(place) % cells.size] = content }
  Sheet.of(shape, cells) else panic("there's a content for each cell")
}
