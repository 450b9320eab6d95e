// Putting things in the selected cells, or in the pen.
import widgets/toasts
import ./pen
import ./selection
import ./sheet { Content }
import ./typing { Edit, Typing }
import ./volts { max_volts }
import ./workspace

pub const advice = "Type a voltage from −{max_volts} to {max_volts}, with up to two decimals."

// What's being typed, until it's set or dropped.
var typing = Typing()
pub var is_refused = false

pub live entry = @typing.draft else if pen.is_drawing { pen.ink.entry() } else { shared_entry() }

// What the selected cells hold, if it's the same in all of them.
fn shared_entry() -> Text {
  (sheet, block) = (workspace.sheet, selection.block)
  content = sheet.cells[selection.index]
  for index, other in sheet.cells {
    if other != content and block.has(sheet.shape.cell(index)) { return "" }
  }

  content.entry()
}

pub fn fill(content: Content) {
  if pen.is_drawing { return pen.set_ink(content) }
  var sheet = workspace.sheet
  sheet.fill(selection.block, content)
  workspace.change_cells(sheet)
}

// As in a spreadsheet, typing on the grid replaces what was there.
pub fn begin(first: Str) {
  edit_draft(:write(first))
  Window.focus("entry")
}

pub fn edit_draft(change: Edit) {
  @typing.apply(change)
  @is_refused = false
}

// A draft that can't be read stays in the field, to be mended.
pub fn submit() {
  if try_to_set() { Window.focus("board") } else { @is_refused = true }
}

// The person has gone elsewhere, and the selection may be about to change under the draft.
pub fn leave() {
  if try_to_set() { return }
  toasts.show("“{@entry}” wasn't set. {advice}", kind: :warning)
  drop_draft()
}

pub fn cancel() {
  drop_draft()
  Window.focus("board")
}

fn try_to_set() -> Bool {
  if @typing.draft is some(text) { fill(Content.read(text) else return false) }
  drop_draft()
  true
}

fn drop_draft() { (@typing, @is_refused) = (Typing(), false) }
