// Draws the cells' squares, and the rules between them.
import ./colors { Color }
import ./field { Field }
import ./shape { Shape }

pub view Fills(field: Field, colors: [Color]) {
  sheet = field.wiring.sheet

  <g class="fills">
    for index in 0..sheet.cells.size {
      cell = sheet.shape.cell(index)
      color = colors[index]
      <rect
        x={cell.column}
        y={cell.line}
        width="1"
        height="1"
        class={look_of(field, index)}
        fill="rgb({color.red} {color.green} {color.blue})"
      />
    }
  </g>
}

// The class of a cell's square, and of its number.
pub fn look_of(field: Field, index: Size) -> Literal {
  match field.wiring.sheet.cells[index] {
    :typed(_) => "typed"
    :metal => "metal"
    :insulator => "insulator"
    :blank => if field.wiring.is_undetermined[index] { "undetermined" } else { "open" }
  }
}

pub view Rules(shape: Shape) {
  <g class="rules">
    for column in 0..=shape.width { <line x1={column} x2={column} y2={shape.height}/> }
    for line in 0..=shape.height { <line y1={line} y2={line} x2={shape.width}/> }
  </g>
}

// The pattern that fills an insulator.
pub view Hatching() {
  <defs>
    <pattern id="hatching" width="0.25" height="0.25" patternUnits="userSpaceOnUse">
      <rect width="0.25" height="0.25" fill="#15171f"/>
      <path
        d="M0 0.25L0.25 0M-0.1 0.1L0.1 -0.1M0.15 0.35L0.35 0.15"
        stroke="#6b7186"
        stroke-width="0.04"
      />
    </pattern>
  </defs>
}
