// How much each electrode contributes to a cell.
import extra/data_table/cells { Block }
import ./addresses { block_name, cell_name }
import ./groups { leaders_of }
import ./shape { Shape }
import ./sheet { Sheet }
import ./volts { Voltage }

// A patch of touching cells that have the same voltage typed in them. Its cells are in order.
pub data Electrode { voltage: Voltage, cells: List<Size> }

// Its range if it's a rectangle, and otherwise its first cell and how many more it has.
pub fn Electrode.name(self, shape: Shape) -> Text {
  (first, last) = (shape.cell(@cells[0]), shape.cell(@cells[@cells.size - 1]))
  block = Block.between(first, last)
  area = (block.right - block.left + 1) * (block.bottom - block.top + 1)
  is_rectangle = area == @cells.size and @cells.all(cell => block.has(shape.cell(cell)))
  if is_rectangle { block_name(block) } else { "{cell_name(first)} and {@cells.size - 1} more" }
}

// They're in the order that they're met, reading from the top.
pub fn electrodes_of(sheet: Sheet) -> List<Electrode> {
  var by_leader = Map<Size, Electrode>()
  for cell, leader in leaders_of(sheet, :electrode) {
    :typed(voltage) = sheet.cells[cell] else continue
    by_leader.get_or_insert(leader, Electrode { voltage, cells: [] }).cells.push(cell)
  }

  by_leader.values()
}

pub data Share { electrode: Electrode, fraction: F64 }

pub fn Share.volts(self) -> F64 { @fraction * @electrode.voltage.volts() }

// `weights` has the fraction that each typed cell contributes.
pub fn shares_of(electrodes: [Electrode], weights: [F64]) -> List<Share> {
  electrodes.map(electrode => Share {
    electrode,
    fraction: electrode.cells.sum(cell => weights[cell]),
  })
}
