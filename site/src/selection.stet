// Which cells are selected.
import extra/data_table/cells { Block, Cell, move_for }
import ./addresses { block_name, read_corners }
import ./drafts { Refused }
import ./highlight { Highlight }
import ./workspace

const page_rows = 5

// The selection was begun at `start`, and has been stretched to `end`.
var start = Cell { line: 10, column: 6 }
var end = Cell { line: 10, column: 6 }

// A smaller sheet may have been opened since, so both are brought onto this one.
pub live cell = on_sheet(@start)
pub live far_cell = on_sheet(@end)
pub live block = Block.between(@cell, @far_cell)
pub live index = workspace.sheet.shape.index(@cell)

// What the range field shows until it's typed in.
pub live entry = block_name(@block)

fn on_sheet(wanted: Cell) -> Cell {
  last = workspace.sheet.shape.last_cell()
  Cell { line: min(wanted.line, last.line), column: min(wanted.column, last.column) }
}

// Every choice of cells comes through here. It takes the place of a half-typed range, and takes
// Ctrl+C back from any highlighted text.
pub fn select(from: Cell, to: Cell) {
  (@start, @end) = (from, to)
  drafts.drop(:range)
  Highlight.remove()
}

// A sheet that's zoomed scrolls, and a cell that wasn't pointed at may be out of sight.
pub fn select_and_show(from: Cell, to: Cell) {
  select(from, to)
  Window.scroll_into_view("far-cell")
}

pub fn select_all() {
  select(Cell { line: 0, column: 0 }, workspace.sheet.shape.last_cell())
}

pub fn set_entry(text: Str) {
  shape = workspace.sheet.shape
  (from, to) = read_corners(text, shape)
    else fail Refused { reason: "Name a cell or a range within {block_name(shape.whole())}." }
  select_and_show(from, to)
}

// These move the selection from anywhere on the page. Home, End and the rest do so only from the
// grid and its bars, so that the keyboard can still scroll the side panel.
pub fn is_arrow(event: KeyEvent) -> Bool {
  event.key.starts_with("Arrow") and not (event.ctrl or event.meta or event.alt)
}

// The keys are a spreadsheet's, and with Shift they stretch the selection.
pub fn hear_moves(event: KeyEvent) {
  if event.in_text_field or event.alt { return }
  move = move_for(event.key, event.ctrl or event.meta, false) else return
  event.prevent_default()

  // The whole page listens for the arrows too, and would make the move again.
  event.stop_propagation()
  from = if event.shift { @far_cell } else { @cell }
  to = from.after(move, workspace.sheet.shape.last_cell(), page_rows)
  select_and_show(if event.shift { @cell } else { to }, to)
}
