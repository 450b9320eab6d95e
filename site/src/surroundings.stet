// Says what a cell or a piece of metal averages, in the slowest and plainest way. The promises are
// stated with these, which share no code with the sweep.
import ./sheet { Sheet }

pub spec fn all_cells(count: Size) -> List<Size> { List.filled_by(count, cell => cell) }

// Every cell that shares a side with this one and isn't an insulator, once each.
pub spec fn around_cell(sheet: Sheet, cell: Size) -> List<Size> {
  all_cells(sheet.cells.size)
    .filter(other => sheet.shape.touch(cell, other) and sheet.cells[other] is not :insulator)
}

pub spec fn is_ascending(cells: [Size]) -> Bool {
  every later in 0..cells.size {
    every earlier in 0..later { cells[earlier] < cells[later] }
  }
}

// There's only one way to list some cells in order.
pub proof fn ascending_lists_match(a: [Size], b: [Size]) {
  require is_ascending(a) and is_ascending(b)
  require every cell in a { b.has(cell) }
  require every cell in b { a.has(cell) }
  claim a == b

  if a.size > 0 and b.size > 0 {
    prove a[a.size - 1] == b[b.size - 1]
    ascending_lists_match(a[..a.size - 1], b[..b.size - 1])
  }
}
