// The grid's frame, which stacks its layers from the bottom up and outlines the selection. Inside
// the drawing, a cell is one unit square, and A1's corner is at the origin.
import ./cell_layer { Fills, Hatching, Rules }
import ./contributions { WeightDiscs }
import ./field { Field }
import ./field_layers { Arrows, Contours }
import ./gestures { spot_under }
import ./headings { Headings, margin_for }
import ./layers { is_shown }
import ./lettering { lettering_of, row_heights }
import ./lightning { Sparks }
import ./name_layer { Names }
import ./number_layer { Clearings, Numbers }
import ./pen
import ./selection
import ./shading

pub view Board(field: Field) {
  shape = field.wiring.sheet.shape
  margin = margin_for(shape)
  (width, height) = (F64(shape.width) + margin, F64(shape.height) + margin)
  letterings = List.filled_by(shape.count(), index => lettering_of(field, index, layers.decimals))

  <div
    id="board"
    class="board"
    class.is-drawing={pen.is_drawing}
    class.is-zoomed={layers.is_zoomed}
    role="application"
    aria-label="Grid. The arrow keys choose a cell, and a number sets its voltage."
    tabindex="0"
    style.--ratio={width / height}
    style.--columns={width}
  >
    <svg
      viewBox="{-margin} {-margin} {width} {height}"
      aria-hidden="true"
      on.pointerdown={if event.button == 0 { gestures.press(event, spot_under(event, shape)) }}
      on.pointermove={gestures.move(event, spot_under(event, shape))}
      on.pointerup={gestures.release(event)}
      on.pointercancel={gestures.release(event)}
    >
      <Hatching/>
      <Headings shape={shape}/>
      <Fills field={field} colors={shading.cell_colors}/>
      <Rules shape={shape}/>
      if is_shown(:discs) { <WeightDiscs/> }
      <Clearings shape={shape} letterings={letterings}/>
      <g class.keeps-clear={is_shown(:numbers)}>
        if is_shown(:contours) {
          heights: List<F64>? = if is_shown(:numbers) {
            row_heights(letterings, shape.width)
          } else {
            none
          }
          <Contours field={field} row_heights={heights}/>
        }
      </g>
      if is_shown(:arrows) { <Arrows field={field}/> }
      <g class.keeps-clear={is_shown(:numbers)}>
        if is_shown(:spark) { <Sparks/> }
      </g>
      <Numbers field={field} letterings={letterings}/>
      <Selection/>
      if is_shown(:names) { <Names/> }
    </svg>
  </div>
}

view Selection() {
  (block, cell, far) = (selection.block, selection.cell, selection.far_cell)
  (width, height) = (block.right - block.left + 1, block.bottom - block.top + 1)

  <g class="selection">
    <rect class="edge" x={block.left} y={block.top} width={width} height={height}/>
    <rect class="range" x={block.left} y={block.top} width={width} height={height}/>
    <rect x={cell.column} y={cell.line} width="1" height="1"/>
    <rect id="far-cell" x={far.column} y={far.line} width="1" height="1" opacity="0"/>
  </g>
}
