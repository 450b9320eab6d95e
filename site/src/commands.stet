// The keys and pastes that the whole page hears.
import widgets/shortcuts { Command }
import ./clipboard
import ./editing
import ./entries
import ./highlight { Highlight }
import ./running
import ./selection
import ./workspace

pub type Action =
  | metal
  | insulator
  | blank
  | select_all
  | copy_cells
  | undo
  | redo
  | averaging(Averaging)

pub type Averaging = start_over | sweep | settle

pub const commands: List<Command<Action>> = [
  Command { id: :metal, label: "Make metal", keys: "m" },
  Command { id: :insulator, label: "Make an insulator", keys: "i" },
  Command { id: :blank, label: "Make blank", keys: "delete" },
  Command { id: :select_all, label: "Select everything", keys: "mod+a" },
  Command { id: :copy_cells, label: "Copy the cells", keys: "mod+c" },
  Command { id: :undo, label: "Undo", keys: "mod+z" },
  Command { id: :redo, label: "Redo", keys: "mod+shift+z" },
  Command { id: :averaging(:start_over), label: "Start over", keys: "r" },
  Command { id: :averaging(:sweep), label: "Sweep once", keys: "n" },
  Command { id: :averaging(:settle), label: "Settle or pause", keys: "s" },
]

var listener = shortcuts.Listener()

pub fn hear(event: KeyEvent) {
  // Text that's highlighted, such as the sum in the side panel, is the browser's to copy.
  if shortcuts.keys_of(event) == "mod+c" and Highlight.is_showing() { return }

  // This also keeps the key from the browser, whose own Ctrl+Z would reach a field behind a menu.
  command = @listener.press(event, commands)
  if is_covered() { return }

  if command is some(id) {
    run(id)
  } else if selection.is_arrow(event) {
    selection.hear_moves(event)
  } else if not (event.in_text_field or event.ctrl or event.meta or event.alt) {
    hear_typing(event)
  }
}

pub fn hear_paste(event: TextEvent) {
  if not is_covered() { clipboard.hear_paste(event) }
}

// Whether a menu or the help is open. By themselves they keep only some events from the page.
fn is_covered() -> Bool {
  not Window.find("[aria-haspopup][aria-expanded=true], dialog[open]", "").is_empty()
}

fn hear_typing(event: KeyEvent) {
  match event.key {
    // A Mac's Delete key has this name.
    "Backspace" => editing.fill(:blank)
    key if key.size == 1 and key[0] is '0'..='9' | '-' | '+' | '.' => entries.begin_voltage(key)
    else => return
  }

  event.prevent_default()
}

// The prover won't try `average`'s claim here, since an edit may run a storage handler. So a test
// in commands.tests presses those keys at each stage of a run.
fn run(id: Action) {
  match id {
    :metal => editing.fill(:metal)
    :insulator => editing.fill(:insulator)
    :blank => editing.fill(:blank)
    :select_all => selection.select_all()
    :copy_cells => clipboard.copy_selection()
    :undo => workspace.undo()
    :redo => workspace.redo()
    :averaging(step) => average(step)
  }
}

fn average(step: Averaging) {
  claim running.keeps_the_sheet()

  match step {
    :start_over => running.start_over()
    :sweep => running.sweep_once()
    :settle => running.settle_or_pause()
  }
}
