// Draws the column letters and the row numbers.
import ./addresses { column_name }
import ./lettering { text_middle, text_scale }
import ./selection
import ./shape { Shape }

// The room for the column letters and row numbers, which stay about one size on the screen.
pub fn margin_for(shape: Shape) -> F64 { F64(max(shape.width, shape.height)) / 36.0 }

pub view Headings(shape: Shape) {
  margin = margin_for(shape) * text_scale
  block = selection.block

  <g class="headings" transform="scale({1.0 / text_scale})" font-size={margin * 0.42}>
    for column in 0..shape.width {
      <text
        x={text_middle(column)}
        y={-margin / 2.0}
        class.is-selected={block.left <= column <= block.right}
      >
        {column_name(column)}
      </text>
    }
    for line in 0..shape.height {
      <text
        x={-margin / 2.0}
        y={text_middle(line)}
        class.is-selected={block.top <= line <= block.bottom}
      >
        "{line + 1}"
      </text>
    }
  </g>
}
