// A sheet is what someone has put in each cell. It holds nothing that's worked out.
import extra/data_table/cells { Block }
import ./shape { Shape }
import ./volts { Nanovolts, Voltage }

pub type Content = blank | typed(Voltage) | metal | insulator

// Reads what's typed in a cell: a voltage, M for metal, I for an insulator, or nothing.
pub fn Content.read(entry: Str) -> Content? {
  match entry.trim().lower_ascii() {
    "" => :blank
    "m" | "metal" => :metal
    "i" | "insulator" => :insulator
    else => :typed(try Voltage.read(entry))
  }
}

pub fn Content.entry(self) -> Text {
  match self {
    :blank => ""
    :typed(voltage) => voltage.entry()
    :metal => "M"
    :insulator => "I"
  }
}

pub fn Content.nanovolts(self) -> Nanovolts? {
  if self is :typed(voltage) { voltage.nanovolts() } else { none }
}

pub type Sheet { pub readonly shape: Shape, pub readonly cells: List<Content> }
  claim @cells.size == @shape.count()

pub fn Sheet.new(shape: Shape) -> Sheet {
  Sheet { shape, cells: List.filled(shape.count(), Content.blank) }
}

// Returns none unless there's one content for each cell.
pub fn Sheet.of(shape: Shape, take cells: List<Content>) -> Sheet? {
  if cells.size == shape.count() { Sheet { shape, cells } } else { none }
}

pub fn Sheet.fill(edit self, block: Block, content: Content) {
  claim @shape == old @shape
  claim every index in 0..@cells.size {
    @cells[index] == if block.has(@shape.cell(index)) { content } else { (old @cells)[index] }
  }

  for index in 0..@cells.size {
    if block.has(@shape.cell(index)) { @cells[index] = content }
  }
}
