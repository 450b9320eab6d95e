// The sheet that's open, with its names. Every change to it comes through here, and is passed on to
// the run, to Undo and to the saved sheet.
import router
import ./history
import ./links
import ./names { Name, NamedSheet }
import ./opening { first_sheet, opens_on_saved }
import ./running
import ./saving
import ./sheet { Sheet }

var names: List<Name?> = first_sheet().names
var baseline: Name? = first_sheet().baseline

// Whether the open sheet is the saved one, or was made from it.
var continues_saved = opens_on_saved()

pub live sheet = running.wiring.sheet
pub live named = NamedSheet(@sheet, @names, @baseline)

// Opening a sheet is a step that Undo takes back.
pub fn open(opened: NamedSheet) {
  if opened == @named {
    history.end_stroke()
    return show_afresh(opened)
  }

  begin_step()
  @continues_saved = false
  show_afresh(opened)
  save()
}

pub fn change(changed: NamedSheet) {
  if changed == @named { return }
  begin_step()
  show_and_save(changed)
}

pub fn change_cells(take changed: Sheet) { change(@named.with_sheet(changed)) }

// A whole stroke is one step for Undo, unless something else changes the sheet partway through it.
pub fn extend_stroke(take changed: Sheet) {
  if changed == @sheet { return }
  if not history.is_mid_stroke { begin_step() }
  show_and_save(@named.with_sheet(changed))
  history.begin_stroke()
}

// After the first change to a link's sheet, Undo leads back through it to one's own.
fn begin_step() {
  if links.sheet is not none and saving.sheet is some(own) and own != @named { history.record(own) }
  history.record(@named)
}

pub fn undo() { show_and_save(history.step_back(@named) else return) }

pub fn redo() { show_and_save(history.step_forward(@named) else return) }

// Goes on from the numbers that are showing. Every edit, Undo and Redo comes through here.
fn show(next: NamedSheet) {
  running.carry_to(next.sheet)
  show_names(next)
}

fn show_afresh(next: NamedSheet) {
  running.start_afresh(next.sheet)
  show_names(next)
}

fn show_names(next: NamedSheet) { (@names, @baseline) = (next.names, next.baseline) }

fn show_and_save(next: NamedSheet) {
  show(next)
  save()
}

fn save() {
  @continues_saved = saving.save(@named, @continues_saved)
  links.forget()
}

// This tab's history is dropped, or Undo here would erase the other's work.
task follow_other_tab {
  run while saving.outside_changes > 0
  restart on saving.outside_changes

  if links.sheet is not none { return }
  show(saving.sheet else return)
  history.clear()
  @continues_saved = true
}

task follow_link {
  restart on links.code

  // A link that's pasted into this tab's address doesn't load the page again, and nor does Back.
  if router.arrival is :back_forward {
    show_afresh(first_sheet())
    history.clear()
    @continues_saved = opens_on_saved()
  }

  links.announce(saving.sheet)
}
