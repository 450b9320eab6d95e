// The sheet that's open, and its numbers.
import ./field { Field }
import ./scenes { Scene }
import ./settling { Run }
import ./sheet { Sheet }

var run = Run { field: Field(Scene.lightning.sheet()) }
pub var is_settling = true

pub live field = @run.field
pub live sheet = @field.wiring.sheet
pub live has_skipped = @run.has_skipped
pub live next_change = @field.next_change()
pub live is_settled = @next_change == 0

pub fn open(take opened: Sheet) {
  @run = Run { field: Field(opened) }
  @is_settling = true
}

pub fn start_over() {
  @run = Run { field: Field(@sheet) }
  @is_settling = false
}

pub fn sweep_once() {
  @run.field.sweep()
  @is_settling = false
}

pub fn settle_or_pause() { @is_settling = not @is_settling and not @is_settled }

task settle {
  run while @is_settling

  var last_frame = await Window.next_frame()
  while @is_settling {
    now = await Window.next_frame()
    if @run.advance(@run.sweeps_in(now - last_frame)) { @is_settling = false }
    last_frame = now
  }
}
