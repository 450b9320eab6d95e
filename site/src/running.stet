// The open sheet's numbers, and the run of sweeps that settles them.
import ./field { Field }
import ./opening { first_sheet }
import ./settling { Run }
import ./sheet { Sheet }
import ./wiring { Wiring }

var run = Run(Field(first_sheet().sheet))

pub var is_settling = true
pub var settles_after_edits = true

pub live field = @run.field
pub live wiring = @field.wiring
pub live has_skipped = @run.has_skipped
pub live next_change = @field.next_change()
pub live is_settled = @next_change == 0

// These two are for the workspace, which keeps the names, Undo and the saved sheet in step.
pub fn carry_to(sheet: Sheet) {
  @run.carry_to(sheet, edit @is_settling, @settles_after_edits)
}

pub fn start_afresh(sheet: Sheet) {
  @run = Run(Field(sheet))
  @is_settling = @settles_after_edits
}

pub fn set_settles_after_edits(is_on: Bool) { @settles_after_edits = is_on }

// The page's sheet is the one in its only Wiring, which nothing can edit. So code that makes no new
// Wiring leaves what was typed alone.
pub spec fn keeps_the_sheet() -> Bool { Wiring.new never called }

pub fn start_over() {
  claim keeps_the_sheet()

  @run.start_over()
  @is_settling = false
}

pub fn sweep_once() {
  claim keeps_the_sheet()

  @run.advance(1)
  @is_settling = false
}

pub fn settle_or_pause() {
  claim keeps_the_sheet()

  @is_settling = not @is_settling and not @is_settled
}

task settle {
  run while @is_settling

  // This is `keeps_the_sheet`, in a form that also holds of a run that's paused partway.
  claim before Wiring.new(_) { false }

  var last_frame = await Window.next_frame()
  while @is_settling {
    now = await Window.next_frame()
    if @run.advance(@run.sweeps_in(now - last_frame)) { @is_settling = false }
    last_frame = now
  }
}
