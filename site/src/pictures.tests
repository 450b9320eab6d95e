// Lets a test draw its sheet.
import random
import extra/data_table/cells { Block }
import ./addresses { read_corners }
import ./field { Field }
import ./names { Name, NamedSheet, unnamed }
import ./shape { Shape }
import ./sheet { Content, Sheet }

// Each row has an entry for each cell, with a dot for a blank one, as in "100 . M I 0".
pub fn sheet_of(rows: [Str]) -> Sheet {
  cells = rows.flat_map(row => row.words().list().map(content_of))
  Sheet.of(Shape { width: cells.size / rows.size, height: rows.size }, cells)
    else panic("the rows are ragged")
}

pub fn block_at(range: Str, sheet: Sheet) -> Block {
  (from, to) = read_corners(range, sheet.shape) else panic("the range is off the sheet")
  Block.between(from, to)
}

// Each part is a range and a name, as in ("A1:C1", "Plate").
pub fn named_of(rows: [Str], parts: [(Str, Str)]) -> NamedSheet {
  var named = unnamed(sheet_of(rows))
  for (range, name) in parts {
    named = named.with_name(block_at(range, named.sheet), name) catch _ {
      panic("a name is refused")
    }
  }

  named
}

// The numbers that sweeps alone come to, with no help from the solver.
pub fn swept_to_rest(rows: [Str]) -> Field {
  var field = Field(sheet_of(rows))
  while field.sweep() {}
  field
}

fn content_of(word: Str) -> Content {
  if word == "." { :blank } else { Content.read(word) else panic("a cell can't be read") }
}

pub type SmallSide = Int where 1 <= it <= 6

// A generated sheet, which is blank but for its marks.
pub data Doodle { width: SmallSide, height: SmallSide, marks: List<(u8, Content)> }

pub fn Doodle.sheet(self) -> Sheet {
  shape = Shape { width: @width, height: @height }
  var cells = List.filled(shape.count(), Content.blank)
  for (place, content) in @marks { cells[Int(place) % cells.size] = content }
  Sheet.of(shape, cells) else panic("there's a content for each cell")
}

// Names a sheet's cells from a few names, or leaves them without, as a seed decides. Half of the
// cells take the name of the one before, so that parts have some size.
pub fn named_at_random(take sheet: Sheet, seed: u32) -> NamedSheet {
  var rng = random.new(seed), names = List<Name?>()
  choices = ["", "a", "A", "A1", "~_x1 é%#"].map(Name.read)
  for cell in 0..sheet.cells.size {
    names.push(
      if cell > 0 and rng.below(2) == 0 {
        names[cell - 1]
      } else {
        choices[rng.below(choices.size)]
      }
    )
  }

  NamedSheet(sheet, names, choices[rng.below(choices.size)])
}
