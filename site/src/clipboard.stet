// Copying the selected cells, and pasting into them.
import widgets/toasts
import ./clipping
import ./selection
import ./workspace

pub action copy_selection() {
  overlap if running

  if not await Clipboard.write(clipping.copied(workspace.sheet, selection.block)) {
    toasts.show("This browser wouldn't copy the cells.", kind: :error)
  }
}

pub fn hear_paste(event: TextEvent) {
  if event.in_text_field { return }
  event.prevent_default()
  sheet = clipping.pasted(workspace.sheet, selection.block, event.text) catch refusal {
    reason = match refusal {
      :too_large => "it runs off the sheet"
      :unreadable(cell) => "what would go in {cell} isn't a voltage"
    }

    toasts.show("Nothing was pasted, since {reason}.", kind: :warning)
    return
  }

  workspace.change_cells(sheet)
}
