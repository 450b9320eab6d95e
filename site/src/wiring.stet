// Works out, once for each edit, which cells each cell averages.
import ./groups { leaders_of, never_lumps, never_splits }
import ./regions { marks_all_sealed_off, undetermined_cells }
import ./shape { max_side }
import ./sheet { Sheet }
import ./surroundings {
  all_cells, around_cell, around_piece, averaged_by, outside_of, ascending_lists_match,
  is_ascending, a_rim_has_all_that_is_typed_beside_it,
}

// This many voltages can be added up without overflow.
pub const max_inputs = 4 * max_side * max_side

// A piece of metal has one voltage, which is worked out at its leader. Any other cell leads itself.
// `inputs` is empty for every cell that a sweep has nothing to work out for.
pub type Wiring {
  pub readonly sheet: Sheet,
  pub readonly leaders: List<Size>,
  pub readonly is_undetermined: List<Bool>,
  pub readonly inputs: List<List<Size>>,
}
  claim never_splits(@leaders, @sheet, :metal) and never_lumps(@leaders, @sheet, :metal)
  claim marks_all_sealed_off(@is_undetermined, @sheet)
  claim @inputs.size == @sheet.cells.size
  claim every cell, inputs in @inputs {
    inputs == if @is_undetermined[cell] { [] } else { averaged_by(@sheet, @leaders, cell) }
  }
  claim every inputs in @inputs {
    every input in inputs { input < @inputs.size }
  }
  claim every inputs in @inputs { inputs.size <= max_inputs }
  claim every cell, content in @sheet.cells {
    if content is :typed(_) { @inputs[cell].is_empty() }
  }

pub fn Wiring.new(take sheet: Sheet) -> Wiring {
  claim result.sheet == sheet

  leaders = leaders_of(sheet, :metal)
  is_undetermined = undetermined_cells(sheet)
  inputs: List<List<Size>> = List.filled_by(leaders.size, cell => if is_undetermined[cell] {
    []
  } else {
    inputs_of(sheet, leaders, cell)
  })

  Wiring { sheet, leaders, is_undetermined, inputs }
}

pub fn Wiring.has_voltage(self, cell: Size) -> Bool {
  @sheet.cells[cell] is not :insulator and not @is_undetermined[cell]
}

// Whether the piece of metal that this cell is in shares a side with a typed cell.
pub fn Wiring.touches_typed(self, cell: Size) -> Bool {
  require cell < @sheet.cells.size and @sheet.cells[cell] is :metal
  claim result == any member, leader in @leaders {
    leader == @leaders[cell] and any other, content in @sheet.cells {
      content is :typed(_) and @sheet.shape.touch(member, other)
    }
  }

  piece = @leaders[cell]
  proof a_piece_is_undetermined_as_a_whole(self)
  proof a_rim_has_all_that_is_typed_beside_it(@sheet, @leaders, piece)
  @inputs[piece].any(input => @sheet.cells[input] is :typed(_))
}

pub proof fn a_piece_is_undetermined_as_a_whole(wiring: Wiring) {
  claim every cell, leader in wiring.leaders {
    wiring.is_undetermined[cell] == wiring.is_undetermined[leader]
  }

  spec labels: List<Size> = wiring.is_undetermined.map(is_marked => if is_marked { 1 } else { 0 })
  prove never_splits(labels, wiring.sheet, :metal)
}

pub proof fn a_cell_with_no_number_averages_nothing(wiring: Wiring) {
  claim every cell, leader in wiring.leaders {
    wiring.has_voltage(cell) or wiring.inputs[leader].is_empty()
  }

  a_piece_is_undetermined_as_a_whole(wiring)
}

pub fn inputs_of(sheet: Sheet, leaders: [Size], cell: Size) -> List<Size> {
  require cell < leaders.size == sheet.cells.size
  claim result.size <= max_inputs and every input in result { input < leaders.size }
  claim result == averaged_by(sheet, leaders, cell)

  match sheet.cells[cell] {
    :blank => open_neighbors(sheet, cell)
    :metal if leaders[cell] == cell => rim_of(sheet, leaders, cell)
    :metal | :typed(_) | :insulator => []
  }
}

// No field crosses an insulator or the sheet's edge, so those are left out of an average.
pub fn open_neighbors(sheet: Sheet, cell: Size) -> List<Size> {
  require cell < sheet.cells.size
  claim every other in result {
    sheet.shape.touch(cell, other) and sheet.cells[other] is not :insulator
  }

  claim every other in 0..sheet.cells.size {
    if sheet.shape.touch(cell, other) and sheet.cells[other] is not :insulator { result.has(other) }
  }

  claim result == around_cell(sheet, cell) and result.size <= 4

  open = sheet.shape.neighbors(cell).filter(other => sheet.cells[other] is not :insulator)
  proof ascending_lists_match(open, around_cell(sheet, cell))
  open
}

// The cells round a piece of metal, once for each side by which they touch it. To average those is
// to say that as much field leaves the piece as enters it, so that it has no charge of its own.
fn rim_of(sheet: Sheet, leaders: [Size], piece: Size) -> List<Size> {
  require leaders.size == sheet.cells.size
  claim result.size <= max_inputs and every other in result { other < leaders.size }
  claim result == around_piece(sheet, leaders, piece)

  var rim = List<Size>()
  for cell, leader in leaders {
    invariant rim.size <= 4 * cell
    invariant rim == all_cells(leaders.size)[..cell]
      .flat_map(member => outside_of(sheet, leaders, piece, member))

    if leader != piece { continue }
    rim.extend(open_neighbors(sheet, cell).filter(other => leaders[other] != piece))
  }

  rim
}
