// The sheet that's open, and its numbers.
import extra/undo
import ./field { Field }
import ./scenes { Scene }
import ./settling { Run }
import ./sheet { Sheet }

var run = Run { field: Field(Scene.lightning.sheet()) }
var history = undo.History<Sheet>.new(max_steps: 200)
pub var is_settling = true
pub var settles_after_edits = true

pub live field = @run.field
pub live wiring = @field.wiring
pub live sheet = @wiring.sheet
pub live has_skipped = @run.has_skipped
pub live next_change = @field.next_change()
pub live is_settled = @next_change == 0
pub live can_undo = @history.can_undo()
pub live can_redo = @history.can_redo()

// Opening a sheet is a step that Undo takes back, so that it can't cost anyone their work.
pub fn open(take opened: Sheet) {
  if opened != @sheet { @history.record(@sheet) }
  show(Field(opened))
}

pub fn change(take changed: Sheet) {
  if changed == @sheet { return }
  @history.record(@sheet)
  show(@field.carried_to(changed))
}

pub fn undo() {
  var earlier = @sheet
  if @history.undo(edit earlier) { show(@field.carried_to(earlier)) }
}

pub fn redo() {
  var later = @sheet
  if @history.redo(edit later) { show(@field.carried_to(later)) }
}

fn show(take next: Field) {
  @run = Run { field: next }
  @is_settling = @settles_after_edits
}

pub fn set_settles_after_edits(is_on: Bool) { @settles_after_edits = is_on }

pub fn start_over() {
  @run = Run { field: Field(@sheet) }
  @is_settling = false
}

pub fn sweep_once() {
  @run.field.sweep()
  @is_settling = false
}

pub fn settle_or_pause() { @is_settling = not @is_settling and not @is_settled }

task settle {
  run while @is_settling

  var last_frame = await Window.next_frame()
  while @is_settling {
    now = await Window.next_frame()
    if @run.advance(@run.sweeps_in(now - last_frame)) { @is_settling = false }
    last_frame = now
  }
}
