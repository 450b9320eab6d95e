// What's been typed in a text field since it was entered, with an Undo of its own. The browser's
// has one list for all of a page's fields, and so goes back into entries that were finished.
import extra/undo

pub type Edit = write(Text) | undo | redo

// There's no draft until something is typed, or once all of it is undone. An empty one is an entry.
pub type Typing {
  pub readonly draft: Text? = none,
  history: undo.History<Text?> = undo.History<Text?>.new(),
  has_grown: Bool = false,
}

pub fn Typing.new() -> Typing { Typing {} }

pub fn Typing.apply(edit self, change: Edit) {
  match change {
    :write(text) => {
      // Rubbing out and then typing is one step, so Undo doesn't stop at part of a number.
      grows = @draft is some(draft) and text.size > draft.size
      if @draft is none or @history.can_redo() or (@has_grown and not grows) {
        @history.record(@draft)
      }

      (@draft, @has_grown) = (text, grows)
    }
    :undo => @history.undo(edit @draft)
    :redo => @history.redo(edit @draft)
  }
}
