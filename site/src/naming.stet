// Naming the selected cells.
import ./drafts { Refused }
import ./names { Refusal, conductors_in, max_characters }
import ./selection
import ./workspace

// What the Name field shows until it's typed in.
pub live entry = shared_name()

// The name of the selected cells that can have one, if it's the same for all of them.
fn shared_name() -> Text {
  found = conductors_in(workspace.sheet, selection.block).map(cell => workspace.named.names[cell])
  some(some(name)) = found.first() else return ""
  if found.all(other => other == name) { name.text } else { "" }
}

pub fn set_entry(text: Str) {
  named = workspace.named.with_name(selection.block, text) catch refusal {
    fail Refused { reason: reason_for(refusal) }
  }

  workspace.change(named)
}

fn reason_for(refusal: Refusal) -> Text {
  match refusal {
    :too_long => "A name can have up to {max_characters} characters."
    :nothing_to_name => "Only typed or metal cells can have a name, and none is selected."
  }
}
