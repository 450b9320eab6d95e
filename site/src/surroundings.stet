// Says what a cell or a piece of metal averages, in the slowest and plainest way. The promises are
// stated with these, which share no code with the sweep.
import ./sheet { Sheet }

pub spec fn all_cells(count: Size) -> List<Size> { List.filled_by(count, cell => cell) }

// Every cell that shares a side with this one and isn't an insulator, once each.
pub spec fn around_cell(sheet: Sheet, cell: Size) -> List<Size> {
  claim every other in 0..sheet.cells.size {
    result.has(other) == (sheet.shape.touch(cell, other) and sheet.cells[other] is not :insulator)
  } by {
    prove all_cells(sheet.cells.size)[other] == other
  }

  all_cells(sheet.cells.size)
    .filter(other => sheet.shape.touch(cell, other) and sheet.cells[other] is not :insulator)
}

// The cells that touch a piece of metal, once for each side that they share with it. `pieces` has
// the name of each cell's piece.
pub spec fn around_piece(sheet: Sheet, pieces: [Size], piece: Size) -> List<Size> {
  require pieces.size == sheet.cells.size
  claim every other in result {
    other < pieces.size and sheet.cells[other] is not :insulator and any member in 0..pieces.size {
      pieces[member] == piece and sheet.shape.touch(member, other)
    }
  }

  all_cells(pieces.size).flat_map(member => outside_of(sheet, pieces, piece, member))
}

pub spec fn outside_of(sheet: Sheet, pieces: [Size], piece: Size, member: Size) -> List<Size> {
  if pieces[member] != piece { return [] }
  around_cell(sheet, member).filter(other => pieces[other] != piece)
}

pub proof fn a_rim_has_all_that_is_typed_beside_it(sheet: Sheet, pieces: [Size], piece: Size) {
  require pieces.size == sheet.cells.size
  require every member, name in pieces { name != piece or sheet.cells[member] is :metal }
  claim every member in 0..pieces.size {
    every other in 0..pieces.size {
      if pieces[member] == piece
          and sheet.cells[other] is :typed(_)
          and sheet.shape.touch(member, other) {
        around_piece(sheet, pieces, piece).has(other)
      }
    }
  } by {
    prove all_cells(pieces.size)[member] == member
    prove if pieces[member] == piece
        and sheet.cells[other] is :typed(_)
        and sheet.shape.touch(member, other) {
      outside_of(sheet, pieces, piece, member).has(other)
    }
  }
}

// A piece of metal's average is kept at the cell that it's named by.
pub spec fn averaged_by(sheet: Sheet, pieces: [Size], cell: Size) -> List<Size> {
  match sheet.cells[cell] {
    :blank => around_cell(sheet, cell)
    :metal if pieces[cell] == cell => around_piece(sheet, pieces, cell)
    else => []
  }
}

pub spec fn is_ascending(cells: [Size]) -> Bool {
  every later in 0..cells.size {
    every earlier in 0..later { cells[earlier] < cells[later] }
  }
}

// There's only one way to list some cells in order.
pub proof fn ascending_lists_match(a: [Size], b: [Size]) {
  require is_ascending(a) and is_ascending(b)
  require every cell in a { b.has(cell) }
  require every cell in b { a.has(cell) }
  claim a == b

  if a.size > 0 and b.size > 0 { ascending_lists_match(a[..a.size - 1], b[..b.size - 1]) }
}
