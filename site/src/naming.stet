// Naming the selected cells.
import widgets/toasts
import ./names { Refusal, conductors_in, max_characters }
import ./selection
import ./typing { Edit, Typing }
import ./workspace

// What's being typed, until it's set or dropped.
var typing = Typing()

// Why the last entry was refused.
pub var problem: Text? = none

pub live entry = @typing.draft else shared_name()

// The name of the selected cells that can have one, if it's the same for all of them.
fn shared_name() -> Text {
  found = conductors_in(workspace.sheet, selection.block).map(cell => workspace.named.names[cell])
  some(some(name)) = found.first() else return ""
  if found.all(other => other == name) { name.text } else { "" }
}

pub fn edit_draft(change: Edit) {
  @typing.apply(change)
  @problem = none
}

// An entry that's refused stays in the field, to be mended.
pub fn submit() {
  @problem = try_to_set()
  if @problem is none { finish() }
}

// The person has gone elsewhere, and the selection may be about to change under the draft.
pub fn leave() {
  if @typing.draft is not none and try_to_set() is some(reason) {
    toasts.show("Nothing was named. {reason}", kind: :warning)
  }

  drop_draft()
}

pub fn finish() {
  drop_draft()
  Window.focus("board")
}

// Returns the reason if the entry is refused.
fn try_to_set() -> Text? {
  named = workspace.named.with_name(selection.block, @entry) catch refusal {
    return reason_for(refusal)
  }

  workspace.change(named)
  none
}

fn reason_for(refusal: Refusal) -> Text {
  match refusal {
    :too_long => "A name can have up to {max_characters} characters."
    :nothing_to_name => "Only typed or metal cells can have a name, and none is selected."
  }
}

fn drop_draft() { (@typing, @problem) = (Typing(), none) }
