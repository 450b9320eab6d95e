// How much each electrode contributes to a cell.
import extra/data_table/cells { Block }
import ./addresses { block_name, cell_name }
import ./groups { leaders_of }
import ./names { Name, NamedSheet }
import ./shape { Shape }
import ./sheet { Content, Sheet }
import ./surroundings { is_ascending }
import ./volts { Voltage }

// All the cells of a part that have one voltage typed in them, or a patch of touching cells that
// have one voltage and no name. Its cells are in order.
pub data Electrode { voltage: Voltage, part: Name?, cells: List<Size> }

// With no name, it's a range if it's a rectangle, or else its first cell and how many more it has.
pub fn Electrode.name(self, shape: Shape) -> Text {
  if @part is some(name) { return name.text }
  (first, last) = (shape.cell(@cells[0]), shape.cell(@cells[@cells.size - 1]))
  block = Block.between(first, last)
  area = (block.right - block.left + 1) * (block.bottom - block.top + 1)
  is_rectangle = area == @cells.size and @cells.all(cell => block.has(shape.cell(cell)))
  if is_rectangle { block_name(block) } else { "{cell_name(first)} and {@cells.size - 1} more" }
}

// The sheet with its named cells left blank, so that the others form patches among themselves.
fn unnamed_cells(named: NamedSheet) -> Sheet {
  claim result.shape == named.sheet.shape
  claim every cell, content in result.cells {
    content == if named.names[cell] is none { named.sheet.cells[cell] } else { :blank }
  }

  cells: List<Content> = List.filled_by(named.names.size, cell => if named.names[cell] is none {
    named.sheet.cells[cell]
  } else {
    :blank
  })

  Sheet.of(named.sheet.shape, cells) else panic("there's a content for each cell")
}

// Whether an electrode has all the cells before `end` that belong in it, once each. Those have its
// voltage and its name, and if it has no name, they're all of one patch.
spec fn is_whole(electrode: Electrode, named: NamedSheet, patches: [Size], end: Int) -> Bool {
  electrode.cells.size > 0
    and is_ascending(electrode.cells)
    and (every cell in electrode.cells { cell < end })
    and every cell in 0..end {
      electrode.cells.has(cell)
        == (named.sheet.cells[cell] == :typed(electrode.voltage)
          and named.names[cell] == electrode.part
          and (electrode.part is not none or patches[cell] == patches[electrode.cells[0]]))
    }
}

// What tells one electrode from another. A named one needn't hang together, so it has no patch.
type Key { voltage: Voltage, part: Name?, patch: Size? }

fn key_for(voltage: Voltage, take part: Name?, patch: Size) -> Key {
  is_named = part is not none
  Key { voltage, part, patch: if is_named { none } else { patch } }
}

// They're in the order that they're met, reading from the top.
pub fn electrodes_of(named: NamedSheet) -> List<Electrode> {
  spec sheet = named.sheet
  spec patches = leaders_of(unnamed_cells(named), :electrode)
  claim every electrode in result { is_whole(electrode, named, patches, patches.size) }

  claim every electrode in result {
    every cell in electrode.cells {
      every other, content in sheet.cells {
        if sheet.shape.touch(cell, other)
            and content == sheet.cells[cell]
            and named.names[other] == named.names[cell] {
          electrode.cells.has(other)
        }
      }
    }
  }

  // Each typed cell is in just one, so no voltage is left out of the shares or counted twice.
  claim every cell, content in sheet.cells {
    if content is :typed(_) {
      any electrode in result { electrode.cells.has(cell) }
    }
  }

  claim every later in 0..result.size {
    every earlier in 0..later {
      every cell in result[earlier].cells { not result[later].cells.has(cell) }
    }
  }

  leaders = leaders_of(unnamed_cells(named), :electrode)
  var by_key = Map<Key, Electrode>()
  for cell, leader in leaders {
    invariant every key, electrode in by_key {
      is_whole(electrode, named, leaders, cell)
        and key == key_for(electrode.voltage, electrode.part, leaders[electrode.cells[0]])
    }

    invariant every seen in 0..cell {
      if sheet.cells[seen] is :typed(voltage) {
        by_key.has(key_for(voltage, named.names[seen], leaders[seen]))
      }
    }

    :typed(voltage) = named.sheet.cells[cell] else continue
    part = named.names[cell]
    by_key.get_or_insert(key_for(voltage, part, leader), Electrode {
      voltage,
      part,
      cells: [],
    }).cells.push(cell)
  }

  by_key.values()
}

pub data Share { electrode: Electrode, fraction: F64 }

pub fn Share.volts(self) -> F64 { @fraction * @electrode.voltage.volts() }

// `weights` has the fraction that each typed cell contributes.
pub fn shares_of(electrodes: [Electrode], weights: [F64]) -> List<Share> {
  claim result.size == electrodes.size
  claim every at, share in result {
    share.electrode == electrodes[at]
      and identical(share.fraction, electrodes[at].cells.sum(cell => weights[cell]))
  }

  electrodes.map(electrode => Share {
    electrode,
    fraction: electrode.cells.sum(cell => weights[cell]),
  })
}
