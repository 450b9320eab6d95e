// The bar above the grid, which says what's selected and changes what's in it.
import icons { Icon }
import widgets/shortcuts
import ./editing
import ./history
import ./naming
import ./pen
import ./selection
import ./sheet { Content }
import ./typing { Edit }
import ./workspace

pub view EditBar() {
  <div class="bar" role="group" aria-label="Edit">
    <div class="segmented" role="group" aria-label="Tool">
      <Tool is_pen={false} label="Select" tip="Select a range, and then fill it">
        <Icon name={icons.square_dashed}/>
      </Tool>
      <Tool is_pen={true} label="Draw" tip="Choose a voltage or a material, and then draw with it">
        <Icon name={icons.pencil}/>
      </Tool>
    </div>
    if pen.is_drawing { <span class="range pen">"Draw with"</span> } else { <RangeField/> }
    <EntryField/>
    <FillButton
      content={:metal}
      swatch="metal"
      label="Metal"
      keys="M"
      tip="Unconnected metal, which finds its own voltage"
    />
    <FillButton
      content={:insulator}
      swatch="insulator"
      label="Insulator"
      keys="I"
      tip="An edge that no field crosses"
    />
    <FillButton
      content={:blank}
      swatch="blank"
      label="Blank"
      keys="Delete"
      tip="Open air, which averages its neighbors"
    />
    <NameField/>
    <History/>
  </div>
}

view History() {
  <div class="history end">
    <button
      class="ghost icon"
      aria-label="Undo"
      data-tip="Undo"
      disabled={not history.can_undo}
      on.click={workspace.undo()}
    >
      <Icon name={icons.undo_2}/>
    </button>
    <button
      class="ghost icon"
      aria-label="Redo"
      data-tip="Redo"
      disabled={not history.can_redo}
      on.click={workspace.redo()}
    >
      <Icon name={icons.redo_2}/>
    </button>
  </div>
}

view Tool(is_pen: Bool, label: Str, tip: Str, children: view()) {
  <button
    class="icon"
    aria-label={label}
    data-tip={tip}
    aria-pressed={pen.is_drawing == is_pen}
    on.click={choose_tool(is_pen)}
  >
    children()
  </button>
}

// A half-typed voltage is set first, in the cells or the pen that it was meant for.
fn choose_tool(is_pen: Bool) {
  editing.leave()
  pen.set_drawing(is_pen)
}

view EntryField() {
  <form novalidate on.submit={editing.submit()}>
    <div class="input">
      <TextField
        id="entry"
        aria-label="Voltage to set"
        placeholder="Voltage"
        aria-invalid={editing.is_refused}
        text={editing.entry}
        on.edit={editing.edit_draft(value)}
        on.keydown.escape={editing.cancel()}
        on.blur={editing.leave()}
      />
      <span>"V"</span>
    </div>
    <button>"Set"</button>
    if editing.is_refused { <p class="problem" role="alert">{editing.advice}</p> }
  </form>
}

view NameField() {
  <form class="naming" novalidate on.submit={naming.submit()}>
    <TextField
      aria-label="Name"
      placeholder="Name these cells"
      spellcheck="false"
      enterkeyhint="done"
      disabled={pen.is_drawing}
      aria-invalid={naming.problem is not none}
      text={naming.entry}
      on.edit={naming.edit_draft(value)}
      on.keydown.escape={naming.finish()}
      on.blur={naming.leave()}
    />
    if naming.problem is some(problem) { <p class="problem" role="alert">{problem}</p> }
  </form>
}

view FillButton(content: Content, swatch: Literal, label: Str, keys: Str, tip: Str) {
  is_ink: Bool? = if pen.is_drawing { pen.ink == content } else { none }

  <button
    class="fill"
    aria-pressed={is_ink}
    data-tip={tip}
    data-tip-keys={keys}
    on.click={editing.fill(content)}
  >
    <span class="swatch {swatch}"></span>{label}
  </button>
}

view RangeField() {
  <TextField
    class="range"
    aria-label="Selected cells"
    spellcheck="false"
    text={selection.entry}
    on.edit={selection.edit_draft(value)}
    on.keydown.enter={selection.select_typed()}
    on.keyup.enter={Window.focus("board")}
    on.blur={selection.select_typed()}
  />
}

// The browser's own Undo and Redo are kept out, whether they come by a key or from its menus.
view TextField(text: Str, on.edit: Edit, ...input) {
  <input
    ...
    autocomplete="off"
    value={text}
    on.input={on.edit(:write(value))}
    on.keydown={
      match shortcuts.keys_of(event) else "" {
        "mod+z" => on.edit(:undo)
        "mod+shift+z" => on.edit(:redo)
        "mod+y" if event.ctrl => on.edit(:redo)
        else => return
      }
      event.prevent_default()
    }
    on.beforeinput={
      match event.input_type {
        "historyUndo" => on.edit(:undo)
        "historyRedo" => on.edit(:redo)
        else => return
      }
      event.prevent_default()
    }
  />
}
