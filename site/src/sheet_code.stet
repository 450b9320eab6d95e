// A sheet as one short word, to save or to put in a link. "3x2_100x3_x2_Mx1" is three columns by
// two rows, with three cells of 100 V, then two blank ones, and then one of metal.
//
// Any names follow a "~", in hexadecimal. "~41_41x3_x2_42x1" has A as its baseline, and then three
// cells named A, two with no name, and one named B.
import codec
import ./names { Name, NamedSheet, unnamed }
import ./shape { Shape, Side }
import ./sheet { Content, Sheet }

pub fn code_for(named: NamedSheet) -> Text {
  shape = named.sheet.shape
  cells = "{shape.width}x{shape.height}{runs_of(named.sheet.cells.map(content => content.entry()))}"
  if named.has_parts() { cells + code_for_names(named) } else { cells }
}

pub fn code_for_names(named: NamedSheet) -> Text {
  "~{hex_for(named.baseline)}{runs_of(named.names.map(hex_for))}"
}

fn hex_for(name: Name?) -> Text { codec.hex((name else return "").text) }

fn runs_of(entries: [Text]) -> Text {
  var code = "", run = 0
  for index, entry in entries {
    run += 1
    if entries.get(index + 1) == entry { continue }
    code.add("_{entry}x{run}")
    run = 0
  }

  code
}

pub fn read_code(code: Str) -> NamedSheet? {
  (cells, rest) = code.cut('~')
  sheet = try read_cells(cells)
  (baseline, runs) = (rest else return unnamed(sheet)).cut('_')
  names = try read_runs(try runs, sheet.cells.size, read_name)
  NamedSheet(sheet, names, try read_name(baseline))
}

fn read_cells(code: Str) -> Sheet? {
  (size, runs) = code.cut('_')
  (width, height) = size.cut('x')
  shape = Shape { width: try read_side(width), height: try read_side(try height) }
  Sheet.of(shape, try read_runs(try runs, shape.count(), Content.read))
}

// It's none unless the runs come to just `size` cells.
fn read_runs<T: Copy>(runs: Str, size: Size, read_entry: fn(Str) -> T?) -> List<T>? {
  var cells = List<T>()
  for run in runs.split('_') {
    (entry, digits) = run.cut('x')
    count = try (try digits).to_int()
    if not (1 <= count <= size - cells.size) { return none }
    cells.grow_by(count, try read_entry(entry))
  }

  if cells.size == size { cells } else { none }
}

// It's `some(none)` for no name, and none for one that can't be read.
fn read_name(hex: Str) -> (Name?)? {
  if hex.is_empty() { return some(none) }
  bytes = try codec.from_hex(hex)
  some(some(try Name.read(try bytes.utf8())))
}

fn read_side(digits: Str) -> Side? { Side.of(try digits.to_int()) }
