// The page's rules, each stated for the numbers that it shows. They hold for every Field, however
// it was made and however many sweeps it has had.
import ./field { Field }
import ./groups { never_lumps, never_splits }
import ./regions { is_sealed_off }
import ./sheet { Sheet }
import ./span { is_typed_on }
import ./surroundings { all_cells, around_cell, around_piece, outside_of }
import ./wiring { a_piece_is_undetermined_as_a_whole }

pub proof fn a_typed_cell_shows_what_was_typed(field: Field, cell: Size) {
  require cell < field.wiring.sheet.cells.size
  claim if field.wiring.sheet.cells[cell] is :typed(voltage) {
    field.reading(cell) == voltage.nanovolts()
  }
}

pub proof fn every_number_is_between_two_typed_voltages(field: Field, cell: Size) {
  require cell < field.wiring.sheet.cells.size
  claim if field.reading(cell) is some(value) {
    is_typed_on(field.wiring.sheet, field.span.low)
      and is_typed_on(field.wiring.sheet, field.span.high)
      and field.span.low <= value <= field.span.high
  }

  // If nothing were typed, all that isn't an insulator would be sealed off, and have no number.
  spec sheet = field.wiring.sheet
  prove if sheet.cells.all(content => content is not :typed(_)) {
    is_sealed_off(sheet.cells.map(content => content is not :insulator), sheet)
  }
}

pub proof fn touching_metal_has_one_voltage(field: Field, a: Size, b: Size) {
  spec sheet = field.wiring.sheet

  require sheet.shape.touch(a, b) and sheet.cells[a] is :metal and sheet.cells[b] is :metal

  claim field.reading(a) == field.reading(b)
}

// `path` leads through a piece of metal, from any of its cells to any other.
pub proof fn a_whole_piece_has_one_voltage(field: Field, path: [Size]) {
  spec sheet = field.wiring.sheet

  require every cell in path { cell < sheet.cells.size and sheet.cells[cell] is :metal }
  require every at in 1..path.size { sheet.shape.touch(path[at - 1], path[at]) }

  claim every cell in path { field.reading(cell) == field.reading(path[0]) }

  if path.size > 1 {
    a_whole_piece_has_one_voltage(field, path[..path.size - 1])
    touching_metal_has_one_voltage(field, path[path.size - 2], path[path.size - 1])
  }
}

// The promises about averages go by `leaders`, so this says that those name the true pieces.
pub proof fn a_piece_is_just_the_metal_that_hangs_together(field: Field) {
  claim never_splits(field.wiring.leaders, field.wiring.sheet, :metal)
  claim never_lumps(field.wiring.leaders, field.wiring.sheet, :metal)
}

pub proof fn a_sealed_off_region_is_undetermined(field: Field, region: List<Bool>) {
  require is_sealed_off(region, field.wiring.sheet)
  claim every cell, is_in in region {
    if is_in {
      field.wiring.is_undetermined[cell] and field.reading(cell) is none
    }
  }
}

pub proof fn every_other_cell_has_a_number(field: Field) {
  claim is_sealed_off(field.wiring.is_undetermined, field.wiring.sheet)
  claim every cell, content in field.wiring.sheet.cells {
    content is :insulator or field.wiring.is_undetermined[cell] or field.reading(cell) is not none
  }
}

// Whether `value` is less than a nanovolt from the average of the numbers in `cells`.
spec fn is_average_of(value: Int, cells: [Size], field: Field) -> Bool {
  (value * cells.size - cells.sum(cell => Int(field.reading(cell) else 0))).abs() < cells.size
}

pub proof fn a_sweep_averages_each_blank_cell(field: Field, cell: Size) {
  spec sheet = field.wiring.sheet

  require cell < sheet.cells.size and sheet.cells[cell] is :blank

  spec neighbors = around_cell(sheet, cell)
  claim if not field.wiring.is_undetermined[cell] {
    field.next_reading(cell) is some(next)
      and is_average_of(next, neighbors, field)
      and every other in neighbors { field.reading(other) is not none }
  }

  // A cell with no neighbors to average would be sealed off by itself.
  prove if neighbors.is_empty() {
    is_sealed_off(range_list(0, sheet.cells.size).map(other => other == cell), sheet)
  }

  prove if not field.wiring.is_undetermined[cell] {
    field.wiring.leaders[cell] == cell
      and field.wiring.inputs[cell] == neighbors
      and neighbors.size > 0
  }

  prove if not field.wiring.is_undetermined[cell] {
    every other in neighbors { field.reading(other) is not none }
  }
}

// The page says "Settled" when `next_change` is zero.
pub proof fn it_is_called_settled_just_when_a_sweep_changes_nothing(field: Field) {
  claim (field.next_change() == 0) == every cell in 0..field.wiring.sheet.cells.size {
    field.next_reading(cell) == field.reading(cell)
  }
}

pub proof fn a_settled_blank_cell_is_the_average(field: Field, cell: Size) {
  spec sheet = field.wiring.sheet

  require cell < sheet.cells.size and sheet.cells[cell] is :blank and field.next_change() == 0

  claim if field.reading(cell) is some(value) {
    is_average_of(value, around_cell(sheet, cell), field)
  }

  a_sweep_averages_each_blank_cell(field, cell)
}

pub proof fn a_sweep_averages_each_piece_of_metal(field: Field, cell: Size) {
  spec sheet = field.wiring.sheet
  spec pieces = field.wiring.leaders

  require cell < sheet.cells.size and sheet.cells[cell] is :metal
  require not field.wiring.is_undetermined[cell]

  spec piece = pieces[cell]
  spec rim = around_piece(sheet, pieces, piece)
  claim field.next_reading(cell) is some(next) and is_average_of(next, rim, field)
  claim every other in rim { field.reading(other) is not none }

  a_piece_is_undetermined_as_a_whole(field.wiring)
  prove field.wiring.inputs[piece] == rim
  a_rim_has_numbers(field, piece)

  if rim.is_empty() { a_piece_with_no_rim_is_sealed_off(sheet, pieces, piece) }
  prove rim.size > 0
}

proof fn a_piece_with_no_rim_is_sealed_off(sheet: Sheet, pieces: [Size], piece: Size) {
  require pieces.size == sheet.cells.size and around_piece(sheet, pieces, piece).is_empty()
  require every member, name in pieces { name != piece or sheet.cells[member] is :metal }
  claim is_sealed_off(pieces.map(name => name == piece), sheet)

  prove every member in 0..pieces.size { outside_of(sheet, pieces, piece, member).is_empty() } by {
    prove all_cells(pieces.size)[member] == member
  }
}

proof fn a_rim_has_numbers(field: Field, piece: Size) {
  spec wiring = field.wiring

  require every member, leader in wiring.leaders {
    if leader == piece { wiring.has_voltage(member) }
  }

  claim every other in around_piece(wiring.sheet, wiring.leaders, piece) {
    wiring.has_voltage(other)
  }
}

pub proof fn settled_metal_is_the_average(field: Field, cell: Size) {
  spec sheet = field.wiring.sheet
  spec pieces = field.wiring.leaders

  require cell < sheet.cells.size and sheet.cells[cell] is :metal and field.next_change() == 0

  claim if field.reading(cell) is some(value) {
    is_average_of(value, around_piece(sheet, pieces, pieces[cell]), field)
  }

  if not field.wiring.is_undetermined[cell] { a_sweep_averages_each_piece_of_metal(field, cell) }
}
