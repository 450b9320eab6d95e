// Putting things in the selected cells, or in the pen.
import ./drafts { Refused }
import ./pen
import ./selection
import ./sheet { Content }
import ./volts { max_volts }
import ./workspace

const advice = "Type a voltage from −{max_volts} to {max_volts}, with up to two decimals."

// What the voltage field shows until it's typed in.
pub live entry = if pen.is_drawing { pen.ink.entry() } else { shared_entry() }

// What the selected cells hold, if it's the same in all of them.
fn shared_entry() -> Text {
  (sheet, block) = (workspace.sheet, selection.block)
  content = sheet.cells[selection.index]
  for index, other in sheet.cells {
    if other != content and block.has(sheet.shape.cell(index)) { return "" }
  }

  content.entry()
}

pub fn fill(content: Content) {
  if pen.is_drawing { return pen.set_ink(content) }
  var sheet = workspace.sheet
  sheet.fill(selection.block, content)
  workspace.change_cells(sheet)
}

pub fn set_entry(text: Str) {
  fill(Content.read(text) else fail Refused { reason: advice })
}
