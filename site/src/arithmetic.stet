// Shows how the selected cell gets its number.
import ./addresses { cell_name }
import ./field { Field }
import ./labels { figure_in, next_figure_in, panel_figure }
import ./running
import ./selection
import ./shape { Direction }

pub view Arithmetic() {
  (field, index) = (running.field, selection.index)

  <section aria-label="Selected cell">
    <h2>
      "Cell {cell_name(selection.cell)}"
      <span class="value">{headline(field, index)}</span>
    </h2>
    match field.wiring.sheet.cells[index] {
      :typed(_) => <p>"This voltage was typed, so no sweep ever changes it."</p>
      :insulator => <p>
        "No field crosses an insulator. Its neighbors leave it out of their averages."
      </p>
      :blank | :metal if field.wiring.is_undetermined[index] => <p>
        "No typed voltage reaches this region. Any one number would satisfy all its averages, so it has none."
      </p>
      :blank => <BlankCell field={field} index={index}/>
      :metal => <MetalCell field={field} index={index}/>
    }
  </section>
}

fn headline(field: Field, index: Size) -> Text {
  if field.wiring.is_undetermined[index] { return "Undetermined" }
  "{number_in(field, index) else return "Insulator"} V"
}

fn number_in(field: Field, index: Size) -> Text? { figure_in(field, index, :panel)?.text() }

view BlankCell(field: Field, index: Size) {
  terms = field.wiring.inputs[index].filter_map(input => number_in(field, input))

  <div class="cross" aria-hidden="true">
    for direction in Direction.all {
      neighbor = field.wiring.sheet.shape.offset(index, direction.across, direction.down)
      number = if neighbor is some(other) { number_in(field, other) } else { none }
      <span class={direction.name} class.missing={number is none}>
        {number else if neighbor is none { "edge" } else { "insulator" }}
      </span>
    }
    <span class="middle">{number_in(field, index) else ""}</span>
  </div>
  <Average
    field={field}
    index={index}
    total="({terms.join(" + ").replace("+ −", "− ")})"
    count={terms.size}
  />
}

view MetalCell(field: Field, index: Size) {
  piece = field.wiring.leaders[index]
  cells = field.wiring.leaders.count(leader => leader == piece).with_noun("cell", "cells")
  rim = field.wiring.inputs[piece]
  total = rim.sum(input => Int(field.reading(input) else panic("a rim has no insulators")))

  <p>
    "This piece of metal has {cells} and one voltage. It adds up what touches it, on {rim.size.with_noun("side", "sides")}, and takes the average."
  </p>
  if field.wiring.touches_typed(index) {
    <p>
      "It touches a typed voltage, but isn't wired to it. To connect it, type that voltage in it."
    </p>
  }
  <Average field={field} index={index} total={panel_figure(field, total).text()} count={rim.size}/>
}

view Average(field: Field, index: Size, total: Str, count: Int) {
  next = next_figure_in(field, index) else return

  <p class="sum">"{total} ÷ {count} = " <strong>{next.text()}</strong></p>
  <p class="note">
    if running.is_settled {
      "It's already the average, so it stays."
    } else {
      "The next sweep writes that here."
    }
  </p>
}
