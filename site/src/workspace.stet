// The sheet that's open, with its names and its numbers.
import router
import ./field { Field }
import ./history
import ./links
import ./names { Name, NamedSheet }
import ./saving
import ./scenes { Scene }
import ./settling { Run }
import ./sheet { Sheet }
import ./wiring { Wiring }

var run = Run(Field(first_sheet().sheet))
var names: List<Name?> = first_sheet().names
var baseline: Name? = first_sheet().baseline

// Whether the open sheet is the saved one, or was made from it. If not, that's other work.
var continues_saved = opens_on_saved()

pub var is_settling = true
pub var settles_after_edits = true

pub live field = @run.field
pub live wiring = @field.wiring
pub live sheet = @wiring.sheet
pub live named = NamedSheet(@sheet, @names, @baseline)
pub live has_skipped = @run.has_skipped
pub live next_change = @field.next_change()
pub live is_settled = @next_change == 0

fn first_sheet() -> NamedSheet { links.sheet else saving.sheet else Scene.lightning.named() }

fn opens_on_saved() -> Bool { links.sheet is none and saving.sheet is not none }

// Opening a sheet is a step that Undo takes back.
pub fn open(opened: NamedSheet) {
  if opened == @named {
    history.end_stroke()
    return show_afresh(opened)
  }

  begin_step()
  @continues_saved = false
  show_afresh(opened)
  save()
}

pub fn change(changed: NamedSheet) {
  if changed == @named { return }
  begin_step()
  show_and_save(changed)
}

pub fn change_cells(take changed: Sheet) { change(@named.with_sheet(changed)) }

// A whole stroke is one step for Undo, unless something else changes the sheet partway through it.
pub fn extend_stroke(take changed: Sheet) {
  if changed == @sheet { return }
  if not history.is_mid_stroke { begin_step() }
  show_and_save(@named.with_sheet(changed))
  history.begin_stroke()
}

// After the first change to a link's sheet, Undo leads back through it to one's own.
fn begin_step() {
  if links.sheet is not none and saving.sheet is some(own) and own != @named { history.record(own) }
  history.record(@named)
}

pub fn undo() { show_and_save(history.step_back(@named) else return) }

pub fn redo() { show_and_save(history.step_forward(@named) else return) }

// Goes on from the numbers that are showing. Every edit, Undo and Redo comes through here.
fn show(next: NamedSheet) {
  @run.carry_to(next.sheet, edit @is_settling, @settles_after_edits)
  show_names(next)
}

fn show_afresh(next: NamedSheet) {
  @run = Run(Field(next.sheet))
  @is_settling = @settles_after_edits
  show_names(next)
}

fn show_names(next: NamedSheet) { (@names, @baseline) = (next.names, next.baseline) }

fn show_and_save(next: NamedSheet) {
  show(next)
  save()
}

fn save() {
  @continues_saved = saving.save(@named, @continues_saved)
  links.forget()
}

// This tab's history is dropped, or Undo here would erase the other's work.
task follow_other_tab {
  run while saving.outside_changes > 0
  restart on saving.outside_changes

  if links.sheet is not none { return }
  show(saving.sheet else return)
  history.clear()
  @continues_saved = true
}

task follow_link {
  restart on links.code

  // A link that's pasted into this tab's address doesn't load the page again, and nor does Back.
  if router.arrival is :back_forward {
    show_afresh(first_sheet())
    history.clear()
    @continues_saved = opens_on_saved()
  }

  links.announce(saving.sheet)
}

pub fn set_settles_after_edits(is_on: Bool) { @settles_after_edits = is_on }

// The page's sheet is the one in its only Wiring, which nothing can edit. So code that makes no new
// Wiring leaves what was typed alone.
pub spec fn keeps_the_sheet() -> Bool { Wiring.new never called }

pub fn start_over() {
  claim keeps_the_sheet()

  @run.start_over()
  @is_settling = false
}

pub fn sweep_once() {
  claim keeps_the_sheet()

  @run.advance(1)
  @is_settling = false
}

pub fn settle_or_pause() {
  claim keeps_the_sheet()

  @is_settling = not @is_settling and not @is_settled
}

task settle {
  run while @is_settling

  // This is `keeps_the_sheet`, in a form that also holds of a run that's paused partway.
  claim before Wiring.new(_) { false }

  var last_frame = await Window.next_frame()
  while @is_settling {
    now = await Window.next_frame()
    if @run.advance(@run.sweeps_in(now - last_frame)) { @is_settling = false }
    last_frame = now
  }
}
