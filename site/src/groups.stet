// Finds the groups of cells that hang together.
import ./sheet { Content, Sheet }

// What holds a group together. An electrode is a patch of one typed voltage, and a region is all
// that can be reached without crossing an insulator.
pub type Bond = metal | electrode | region

pub fn Bond.holds(self, a: Content, b: Content) -> Bool {
  match self {
    :metal => a is :metal and b is :metal
    :electrode => a is :typed(_) and a == b
    :region => a is not :insulator and b is not :insulator
  }
}

pub spec fn are_joined(sheet: Sheet, bond: Bond, a: Size, b: Size) -> Bool {
  sheet.shape.touch(a, b) and bond.holds(sheet.cells[a], sheet.cells[b])
}

// Whether each cell has a label, and no two cells that are joined have different ones.
pub spec fn never_splits(labels: [Size], sheet: Sheet, bond: Bond) -> Bool {
  labels.size == sheet.cells.size and every a in 0..labels.size {
    every b in 0..labels.size {
      if are_joined(sheet, bond, a, b) { labels[a] == labels[b] }
    }
  }
}

// Whether each group is named by its last cell, and holds only cells that have to be together. They
// have to be if there's no way to label them differently without splitting a joined pair.
pub spec fn never_lumps(leaders: [Size], sheet: Sheet, bond: Bond) -> Bool {
  leaders.size == sheet.cells.size
    and (every cell, leader in leaders {
      cell <= leader < leaders.size and leaders[leader] == leader
    })
    and (every cell, leader in leaders {
      cell == leader or bond.holds(sheet.cells[cell], sheet.cells[leader])
    })
    and every labels: List<Size> {
      if never_splits(labels, sheet, bond) {
        every cell, leader in leaders { labels[cell] == labels[leader] }
      }
    }
}

// Names each cell's group by its last cell. A cell that's joined to nothing leads itself.
pub fn leaders_of(sheet: Sheet, bond: Bond) -> List<Size> {
  claim never_splits(result, sheet, bond) and never_lumps(result, sheet, bond)

  var leaders: List<Size> = List.filled_by(sheet.cells.size, cell => cell)
  for cell in 0..sheet.cells.size {
    invariant every a in 0..cell {
      every b in 0..leaders.size {
        if are_joined(sheet, bond, a, b) { leaders[a] == leaders[b] }
      }
    }

    join_neighbors(edit leaders, sheet, bond, cell)
  }

  leaders
}

spec fn keeps_together(before: [Size], after: [Size]) -> Bool {
  before.size == after.size and every a in 0..before.size {
    every b in 0..before.size {
      if before[a] == before[b] { after[a] == after[b] }
    }
  }
}

fn join_neighbors(edit leaders: List<Size>, sheet: Sheet, bond: Bond, cell: Size) {
  proved require cell < leaders.size and never_lumps(leaders, sheet, bond)
  claim never_lumps(leaders, sheet, bond) and keeps_together(old leaders, leaders)
  claim every other in 0..leaders.size {
    if are_joined(sheet, bond, cell, other) { leaders[cell] == leaders[other] }
  }

  neighbors = sheet.shape.neighbors(cell)
  for done, other in neighbors {
    invariant every seen in neighbors[..done] {
      if are_joined(sheet, bond, cell, seen) { leaders[cell] == leaders[seen] }
    }

    if bond.holds(sheet.cells[cell], sheet.cells[other]) {
      (mine, theirs) = (leaders[cell], leaders[other])
      rename(edit leaders, min(mine, theirs), max(mine, theirs))
    }
  }
}

fn rename(edit leaders: List<Size>, from: Size, to: Size) {
  claim leaders.size == (old leaders).size
  claim every cell, was in old leaders {
    leaders[cell] == if was == from { to } else { was }
  }

  if from == to { return }
  for edit leader in leaders {
    if leader == from { leader = to }
  }
}
