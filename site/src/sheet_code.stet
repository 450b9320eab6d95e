// A sheet as one short word, to save or to put in a link. "3x2_100x3_x2_Mx1" is three columns by
// two rows, with three cells of 100 V, then two blank ones, and then one of metal.
import ./shape { Shape, Side }
import ./sheet { Content, Sheet }

pub fn code_for(sheet: Sheet) -> Text {
  var code = "{sheet.shape.width}x{sheet.shape.height}", run = 0
  for index, content in sheet.cells {
    run += 1
    if sheet.cells.get(index + 1) == content { continue }
    code.add("_{content.entry()}x{run}")
    run = 0
  }

  code
}

pub fn read_code(code: Str) -> Sheet? {
  (size, runs) = code.cut('_')
  (width, height) = size.cut('x')
  shape = Shape { width: try read_side(width), height: try read_side(try height) }
  var cells = List<Content>()
  for run in (try runs).split('_') {
    (entry, digits) = run.cut('x')
    count = try (try digits).to_int()
    if not (1 <= count <= shape.count() - cells.size) { return none }
    cells.grow_by(count, try Content.read(entry))
  }

  Sheet.of(shape, cells)
}

fn read_side(digits: Str) -> Side? { Side.of(try digits.to_int()) }
