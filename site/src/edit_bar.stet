// The bar above the grid, which says what's selected.
import widgets/toasts
import ./addresses { block_name, read_corners }
import ./selection
import ./workspace

pub view EditBar() {
  <div class="bar" role="group" aria-label="Edit">
    <RangeField/>
  </div>
}

view RangeField() {
  <input
    class="range"
    aria-label="Selected cells"
    autocomplete="off"
    spellcheck="false"
    value={block_name(selection.block)}
    on.change={select_named(value)}
  />
}

fn select_named(name: Str) {
  shape = workspace.sheet.shape
  (from, to) = read_corners(name, shape) else {
    toasts.show("Name a cell or a range within {block_name(shape.whole())}.", kind: :warning)
    return
  }

  selection.select(from, to)
}
