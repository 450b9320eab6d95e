// Draws the numbers, and the clearings round them.
import extra/data_table/cells { Cell }
import ./addresses { cell_name }
import ./cell_layer { look_of }
import ./field { Field }
import ./layers { is_shown }
import ./lettering { Lettering, text_middle, text_scale }
import ./shape { Shape }

pub view Numbers(field: Field, letterings: [Lettering]) {
  shape = field.wiring.sheet.shape

  <g class="numbers" transform="scale({1.0 / text_scale})">
    for index in 0..shape.count() {
      // An undetermined cell is always marked.
      if not is_shown(:numbers) and not field.wiring.is_undetermined[index] { continue }
      (cell, lettering) = (shape.cell(index), letterings[index])
      <text
        x={text_middle(cell.column)}
        y={text_middle(cell.line)}
        class={look_of(field, index)}
        font-size={lettering.size}
        data-cell={cell_name(cell)}
      >
        {lettering.text}
      </text>
    }
  </g>
}

// The whole picture, with a hole round each number. Contours and the spark are drawn only on this.
pub view Clearings(shape: Shape, letterings: [Lettering]) {
  if not is_shown(:numbers) { return }

  whole = "M{text_middle(-1)} {text_middle(-1)}H{text_middle(shape.width)}V{text_middle(shape.height)}H{text_middle(-1)}z"
  holes = List.filled_by(shape.count(), index => hole_for(letterings[index], shape.cell(index)))

  <clipPath id="clearings">
    <path transform="scale({1.0 / text_scale})" clip-rule="evenodd" d={whole + holes.join("")}/>
  </clipPath>
}

fn hole_for(lettering: Lettering, cell: Cell) -> Text {
  if lettering.text.is_empty() { return "" }
  (width, height) = (lettering.clear_width(), lettering.clear_height())
  "M{text_middle(cell.column) - width / 2.0} {text_middle(cell.line) - height / 2.0}h{width}v{height}h{-width}z"
}
