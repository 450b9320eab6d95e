// The bar above the grid, which says what's selected and changes what's in it.
import icons { Icon }
import widgets/toasts
import ./addresses { block_name, read_corners }
import ./editing
import ./naming
import ./selection
import ./sheet { Content }
import ./workspace

pub view EditBar() {
  <div class="bar" role="group" aria-label="Edit">
    <div class="segmented" role="group" aria-label="Tool">
      <Tool is_pen={false} label="Select" tip="Select a range, and then fill it">
        <Icon name={icons.square_dashed}/>
      </Tool>
      <Tool is_pen={true} label="Draw" tip="Choose a voltage or a material, and then draw with it">
        <Icon name={icons.pencil}/>
      </Tool>
    </div>
    if editing.is_drawing { <span class="range pen">"Draw with"</span> } else { <RangeField/> }
    <EntryField/>
    <FillButton
      content={:metal}
      swatch="metal"
      label="Metal"
      keys="M"
      tip="Unconnected metal, which finds its own voltage"
    />
    <FillButton
      content={:insulator}
      swatch="insulator"
      label="Insulator"
      keys="I"
      tip="An edge that no field crosses"
    />
    <FillButton
      content={:blank}
      swatch="blank"
      label="Blank"
      keys="Delete"
      tip="Open air, which averages its neighbors"
    />
    <NameField/>
    <History/>
  </div>
}

view History() {
  <div class="history end">
    <button
      class="ghost icon"
      aria-label="Undo"
      data-tip="Undo"
      disabled={not workspace.can_undo}
      on.click={workspace.undo()}
    >
      <Icon name={icons.undo_2}/>
    </button>
    <button
      class="ghost icon"
      aria-label="Redo"
      data-tip="Redo"
      disabled={not workspace.can_redo}
      on.click={workspace.redo()}
    >
      <Icon name={icons.redo_2}/>
    </button>
  </div>
}

view Tool(is_pen: Bool, label: Str, tip: Str, children: view()) {
  <button
    class="icon"
    aria-label={label}
    data-tip={tip}
    aria-pressed={editing.is_drawing == is_pen}
    on.click={editing.set_drawing(is_pen)}
  >
    children()
  </button>
}

view EntryField() {
  <form novalidate on.submit={editing.submit()}>
    <div class="input">
      <input
        id="entry"
        aria-label="Voltage to set"
        placeholder="Voltage"
        autocomplete="off"
        aria-invalid={editing.is_refused}
        value={editing.entry}
        on.input={editing.set_draft(value)}
        on.keydown.escape={editing.cancel()}
        on.blur={editing.leave()}
      />
      <span>"V"</span>
    </div>
    <button>"Set"</button>
    if editing.is_refused { <p class="problem" role="alert">{editing.advice}</p> }
  </form>
}

view NameField() {
  <form class="naming" novalidate on.submit={naming.submit()}>
    <input
      aria-label="Name"
      placeholder="Name these cells"
      autocomplete="off"
      spellcheck="false"
      enterkeyhint="done"
      disabled={editing.is_drawing}
      aria-invalid={naming.problem is not none}
      value={naming.entry}
      on.input={naming.set_draft(value)}
      on.keydown.escape={naming.finish()}
      on.blur={naming.leave()}
    />
    if naming.problem is some(problem) { <p class="problem" role="alert">{problem}</p> }
  </form>
}

view FillButton(content: Content, swatch: Literal, label: Str, keys: Str, tip: Str) {
  is_ink: Bool? = if editing.is_drawing { editing.ink == content } else { none }

  <button
    class="fill"
    aria-pressed={is_ink}
    data-tip={tip}
    data-tip-keys={keys}
    on.click={editing.fill(content)}
  >
    <span class="swatch {swatch}"></span>{label}
  </button>
}

view RangeField() {
  <input
    class="range"
    aria-label="Selected cells"
    autocomplete="off"
    spellcheck="false"
    value={block_name(selection.block)}
    on.change={select_named(value)}
    on.keyup.enter={Window.focus("board")}
  />
}

fn select_named(name: Str) {
  shape = workspace.sheet.shape
  (from, to) = read_corners(name, shape) else {
    toasts.show("Name a cell or a range within {block_name(shape.whole())}.", kind: :warning)
    return
  }

  selection.select_and_show(from, to)
}
