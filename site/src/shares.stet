// How much each electrode contributes to a cell.
import extra/data_table/cells { Block }
import ./addresses { block_name, cell_name }
import ./groups { leaders_of }
import ./shape { Shape }
import ./sheet { Sheet }
import ./surroundings { is_ascending }
import ./volts { Voltage }

// A patch of touching cells that have the same voltage typed in them. Its cells are in order.
pub data Electrode { voltage: Voltage, cells: List<Size> }

// Its range if it's a rectangle, and otherwise its first cell and how many more it has.
pub fn Electrode.name(self, shape: Shape) -> Text {
  (first, last) = (shape.cell(@cells[0]), shape.cell(@cells[@cells.size - 1]))
  block = Block.between(first, last)
  area = (block.right - block.left + 1) * (block.bottom - block.top + 1)
  is_rectangle = area == @cells.size and @cells.all(cell => block.has(shape.cell(cell)))
  if is_rectangle { block_name(block) } else { "{cell_name(first)} and {@cells.size - 1} more" }
}

// Whether an electrode has all of one patch's cells before `end`, once each, and their voltage.
spec fn is_patch(electrode: Electrode, sheet: Sheet, patches: [Size], end: Int) -> Bool {
  electrode.cells.size > 0
    and is_ascending(electrode.cells)
    and (every cell in electrode.cells {
      cell < end and sheet.cells[cell] == :typed(electrode.voltage)
    })
    and every cell in 0..end {
      electrode.cells.has(cell) == (patches[cell] == patches[electrode.cells[0]])
    }
}

// They're in the order that they're met, reading from the top.
pub fn electrodes_of(sheet: Sheet) -> List<Electrode> {
  spec patches = leaders_of(sheet, :electrode)
  claim every electrode in result { is_patch(electrode, sheet, patches, patches.size) }

  claim every electrode in result {
    every cell in electrode.cells {
      every other, content in sheet.cells {
        if sheet.shape.touch(cell, other) and content == sheet.cells[cell] {
          electrode.cells.has(other)
        }
      }
    }
  }

  // Each typed cell is in just one, so no voltage is left out of the shares or counted twice.
  claim every cell, content in sheet.cells {
    if content is :typed(_) {
      any electrode in result { electrode.cells.has(cell) }
    }
  }

  claim every later in 0..result.size {
    every earlier in 0..later {
      every cell in result[earlier].cells { not result[later].cells.has(cell) }
    }
  }

  leaders = leaders_of(sheet, :electrode)
  var by_leader = Map<Size, Electrode>()
  for cell, leader in leaders {
    invariant every name, electrode in by_leader {
      is_patch(electrode, sheet, leaders, cell) and leaders[electrode.cells[0]] == name
    }

    invariant every seen in 0..cell {
      if sheet.cells[seen] is :typed(_) { by_leader.has(leaders[seen]) }
    }

    :typed(voltage) = sheet.cells[cell] else continue
    by_leader.get_or_insert(leader, Electrode { voltage, cells: [] }).cells.push(cell)
  }

  by_leader.values()
}

pub data Share { electrode: Electrode, fraction: F64 }

pub fn Share.volts(self) -> F64 { @fraction * @electrode.voltage.volts() }

// `weights` has the fraction that each typed cell contributes.
pub fn shares_of(electrodes: [Electrode], weights: [F64]) -> List<Share> {
  claim result.size == electrodes.size
  claim every at, share in result {
    share.electrode == electrodes[at]
      and identical(share.fraction, electrodes[at].cells.sum(cell => weights[cell]))
  }

  electrodes.map(electrode => Share {
    electrode,
    fraction: electrode.cells.sum(cell => weights[cell]),
  })
}
