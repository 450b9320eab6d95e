// What's been typed in a text field since it was entered, with an Undo of its own. The browser's
// has one list for all of a page's fields, and so goes back into entries that were finished.
import extra/undo

pub type Edit = write(Text) | undo | redo

// There's no draft until something is typed, or once all of it is undone. An empty one is an entry.
pub type Typing {
  pub readonly draft: Text? = none,
  history: undo.History<Text?> = undo.History<Text?>.new(),
}

pub fn Typing.new() -> Typing { Typing {} }

pub fn Typing.apply(edit self, change: Edit) {
  match change {
    :write(text) => {
      // Typing that only adds to the draft is one step, so Undo never leaves a number's first
      // digit.
      goes_on = @draft is some(draft) and text.size > draft.size and not @history.can_redo()
      if not goes_on { @history.record(@draft) }
      @draft = text
    }
    :undo => @history.undo(edit @draft)
    :redo => @history.redo(edit @draft)
  }
}
