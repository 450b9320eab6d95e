// The steps that Undo and Redo go through.
import extra/undo
import ./names { NamedSheet }

var steps = undo.History<NamedSheet>.new(max_steps: 200)

// Whether the latest step is a pencil stroke that may go on. Any change to the steps ends it.
pub var is_mid_stroke = false

pub live can_undo = @steps.can_undo()
pub live can_redo = @steps.can_redo()

pub fn record(before: NamedSheet) {
  @steps.record(before)
  end_stroke()
}

// Returns the sheet to go back to, if there is one.
pub fn step_back(take named: NamedSheet) -> NamedSheet? {
  if not @steps.undo(edit named) { return none }
  end_stroke()
  named
}

pub fn step_forward(take named: NamedSheet) -> NamedSheet? {
  if not @steps.redo(edit named) { return none }
  end_stroke()
  named
}

pub fn clear() {
  @steps.clear()
  end_stroke()
}

// What's drawn next joins the latest step.
pub fn begin_stroke() { @is_mid_stroke = true }

pub fn end_stroke() { @is_mid_stroke = false }
