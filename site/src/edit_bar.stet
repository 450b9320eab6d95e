// The bar above the grid, which says what's selected and changes what's in it.
import icons { Icon }
import widgets/shortcuts
import ./drafts { TextField }
import ./editing
import ./entries
import ./history
import ./pen
import ./sheet { Content }
import ./workspace

pub view EditBar() {
  <div class="bar" role="group" aria-label="Edit">
    <div class="segmented" role="group" aria-label="Tool">
      <Tool is_pen={false} label="Select" tip="Select a range, and then fill it">
        <Icon name={icons.square_dashed}/>
      </Tool>
      <Tool is_pen={true} label="Draw" tip="Choose a voltage or a material, and then draw with it">
        <Icon name={icons.pencil}/>
      </Tool>
    </div>
    if pen.is_drawing { <span class="range pen">"Draw with"</span> } else { <RangeField/> }
    <VoltageField/>
    <FillButton
      content={:metal}
      swatch="metal"
      label="Metal"
      keys="M"
      tip="Unconnected metal, which finds its own voltage"
    />
    <FillButton
      content={:insulator}
      swatch="insulator"
      label="Insulator"
      keys="I"
      tip="An edge that no field crosses"
    />
    <FillButton
      content={:blank}
      swatch="blank"
      label="Blank"
      keys="Delete"
      tip="Open air, which averages its neighbors"
    />
    <NameField/>
    <History/>
  </div>
}

view History() {
  <div class="history end">
    <button
      class="ghost icon"
      aria-label="Undo"
      data-tip="Undo"
      disabled={not history.can_undo}
      on.click={workspace.undo()}
    >
      <Icon name={icons.undo_2}/>
    </button>
    <button
      class="ghost icon"
      aria-label="Redo"
      data-tip="Redo"
      disabled={not history.can_redo}
      on.click={workspace.redo()}
    >
      <Icon name={icons.redo_2}/>
    </button>
  </div>
}

view Tool(is_pen: Bool, label: Str, tip: Str, children: view()) {
  <button
    class="icon"
    aria-label={label}
    data-tip={tip}
    aria-pressed={pen.is_drawing == is_pen}
    on.click={choose_tool(is_pen)}
  >
    children()
  </button>
}

// A half-typed voltage is set first, in the cells or the pen that it was meant for.
fn choose_tool(is_pen: Bool) {
  entries.leave(:voltage)
  pen.set_drawing(is_pen)
}

view FillButton(content: Content, swatch: Literal, label: Str, keys: Str, tip: Str) {
  is_ink: Bool? = if pen.is_drawing { pen.ink == content } else { none }

  <button
    class="fill"
    aria-pressed={is_ink}
    data-tip={tip}
    data-tip-keys={keys}
    on.click={editing.fill(content)}
  >
    <span class="swatch {swatch}"></span>{label}
  </button>
}

view RangeField() {
  <TextInput
    field={:range}
    class="range"
    aria-label="Selected cells"
    spellcheck="false"
    on.keydown.enter={entries.leave(:range)}
    on.keyup.enter={Window.focus("board")}
  />
}

view VoltageField() {
  <form novalidate on.submit={entries.submit(:voltage)}>
    <div class="input">
      <TextInput
        field={:voltage}
        id="entry"
        aria-label="Voltage to set"
        placeholder="Voltage"
        aria-invalid={drafts.problem_in(:voltage) is not none}
        on.keydown.escape={entries.return_to_grid(:voltage)}
      />
      <span>"V"</span>
    </div>
    <button>"Set"</button>
    <Problem field={:voltage}/>
  </form>
}

view NameField() {
  <form class="naming" novalidate on.submit={entries.submit(:name)}>
    <TextInput
      field={:name}
      aria-label="Name"
      placeholder="Name these cells"
      spellcheck="false"
      enterkeyhint="done"
      disabled={pen.is_drawing}
      aria-invalid={drafts.problem_in(:name) is not none}
      on.keydown.escape={entries.return_to_grid(:name)}
    />
    <Problem field={:name}/>
  </form>
}

view Problem(field: TextField) {
  if drafts.problem_in(field) is some(problem) { <p class="problem" role="alert">{problem}</p> }
}

// The browser's own Undo and Redo are kept out, whether they come by a key or from its menus.
view TextInput(field: TextField, ...input) {
  <input
    ...
    autocomplete="off"
    value={entries.text_in(field)}
    on.blur={entries.leave(field)}
    on.input={drafts.apply(field, :write(value))}
    on.keydown={
      match shortcuts.keys_of(event) else "" {
        "mod+z" => drafts.apply(field, :undo)
        "mod+shift+z" => drafts.apply(field, :redo)
        "mod+y" if event.ctrl => drafts.apply(field, :redo)
        else => return
      }
      event.prevent_default()
    }
    on.beforeinput={
      match event.input_type {
        "historyUndo" => drafts.apply(field, :undo)
        "historyRedo" => drafts.apply(field, :redo)
        else => return
      }
      event.prevent_default()
    }
  />
}
