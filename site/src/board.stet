// Draws the sheet. Inside the drawing, a cell is one unit square, and A1's corner is at the origin.
import extra/data_table/cells { Cell }
import ./addresses { cell_name, column_name }
import ./colors { Color }
import ./contributions { WeightDiscs }
import ./field { Field }
import ./gestures
import ./layers { is_shown }
import ./lettering { Lettering, lettering_of, number_height, row_heights, text_scale }
import ./lightning { Sparks }
import ./overlays { Arrows, Contours }
import ./running
import ./pen
import ./selection
import ./shading
import ./shape { Shape }
import ./strokes { Spot }
import ./tags { clear_of, tags_of }
import ./workspace

pub view Board(field: Field) {
  shape = field.wiring.sheet.shape
  margin = margin_for(shape)
  (width, height) = (F64(shape.width) + margin, F64(shape.height) + margin)
  letterings = List.filled_by(shape.count(), index => lettering_of(field, index, layers.decimals))

  <div
    id="board"
    class="board"
    class.is-drawing={pen.is_drawing}
    class.is-zoomed={layers.is_zoomed}
    role="application"
    aria-label="Grid. The arrow keys choose a cell, and a number sets its voltage."
    tabindex="0"
    style.--ratio={width / height}
    style.--columns={width}
  >
    <svg
      viewBox="{-margin} {-margin} {width} {height}"
      aria-hidden="true"
      on.pointerdown={if event.button == 0 { gestures.press(event, spot_under(event, shape)) }}
      on.pointermove={gestures.move(event, spot_under(event, shape))}
      on.pointerup={gestures.release(event)}
      on.pointercancel={gestures.release(event)}
    >
      <Hatching/>
      <Headings shape={shape}/>
      <Fills field={field} colors={shading.cell_colors}/>
      <Rules shape={shape}/>
      if is_shown(:discs) { <WeightDiscs/> }
      <Clearings shape={shape} letterings={letterings}/>
      <g class.keeps-clear={is_shown(:numbers)}>
        if is_shown(:contours) {
          heights: List<F64>? = if is_shown(:numbers) {
            row_heights(letterings, shape.width)
          } else {
            none
          }
          <Contours field={field} levels={layers.levels.volts} row_heights={heights}/>
        }
      </g>
      if is_shown(:arrows) { <Arrows field={field}/> }
      <g class.keeps-clear={is_shown(:numbers)}>
        if is_shown(:spark) { <Sparks/> }
      </g>
      <Numbers field={field} letterings={letterings}/>
      <Selection/>
      if is_shown(:names) { <Names/> }
    </svg>
  </div>
}

// A pointer that's far off the sheet counts as just off it.
fn spot_under(event: PointerEvent, shape: Shape) -> Spot {
  margin = margin_for(shape)
  scale = (F64(shape.width) + margin) / event.width
  Spot {
    line: (event.y * scale - margin).floor().to_int_clamped(-1, shape.height),
    column: (event.x * scale - margin).floor().to_int_clamped(-1, shape.width),
  }
}

// The room for the column letters and row numbers, which stay about one size on the screen.
fn margin_for(shape: Shape) -> F64 { F64(max(shape.width, shape.height)) / 36.0 }

view Hatching() {
  <defs>
    <pattern id="hatching" width="0.25" height="0.25" patternUnits="userSpaceOnUse">
      <rect width="0.25" height="0.25" fill="#15171f"/>
      <path
        d="M0 0.25L0.25 0M-0.1 0.1L0.1 -0.1M0.15 0.35L0.35 0.15"
        stroke="#6b7186"
        stroke-width="0.04"
      />
    </pattern>
  </defs>
}

view Headings(shape: Shape) {
  margin = margin_for(shape) * text_scale
  block = selection.block

  <g class="headings" transform="scale({1.0 / text_scale})" font-size={margin * 0.42}>
    for column in 0..shape.width {
      <text
        x={middle(column)}
        y={-margin / 2.0}
        class.is-selected={block.left <= column <= block.right}
      >
        {column_name(column)}
      </text>
    }
    for line in 0..shape.height {
      <text
        x={-margin / 2.0}
        y={middle(line)}
        class.is-selected={block.top <= line <= block.bottom}
      >
        "{line + 1}"
      </text>
    }
  </g>
}

fn middle(position: Int) -> F64 { (F64(position) + 0.5) * text_scale }

view Fills(field: Field, colors: [Color]) {
  sheet = field.wiring.sheet

  <g class="fills">
    for index in 0..sheet.cells.size {
      cell = sheet.shape.cell(index)
      color = colors[index]
      <rect
        x={cell.column}
        y={cell.line}
        width="1"
        height="1"
        class={look_of(field, index)}
        fill="rgb({color.red} {color.green} {color.blue})"
      />
    }
  </g>
}

fn look_of(field: Field, index: Size) -> Literal {
  match field.wiring.sheet.cells[index] {
    :typed(_) => "typed"
    :metal => "metal"
    :insulator => "insulator"
    :blank => if field.wiring.is_undetermined[index] { "undetermined" } else { "open" }
  }
}

view Rules(shape: Shape) {
  <g class="rules">
    for column in 0..=shape.width { <line x1={column} x2={column} y2={shape.height}/> }
    for line in 0..=shape.height { <line y1={line} y2={line} x2={shape.width}/> }
  </g>
}

// The whole picture, with a hole round each number. Contours and the spark are drawn only on this.
view Clearings(shape: Shape, letterings: [Lettering]) {
  if not is_shown(:numbers) { return }

  whole = "M{middle(-1)} {middle(-1)}H{middle(shape.width)}V{middle(shape.height)}H{middle(-1)}z"
  holes = List.filled_by(shape.count(), index => hole_for(letterings[index], shape.cell(index)))

  <clipPath id="clearings">
    <path transform="scale({1.0 / text_scale})" clip-rule="evenodd" d={whole + holes.join("")}/>
  </clipPath>
}

fn hole_for(lettering: Lettering, cell: Cell) -> Text {
  if lettering.text.is_empty() { return "" }
  (width, height) = (lettering.clear_width(), lettering.clear_height())
  "M{middle(cell.column) - width / 2.0} {middle(cell.line) - height / 2.0}h{width}v{height}h{-width}z"
}

view Numbers(field: Field, letterings: [Lettering]) {
  shape = field.wiring.sheet.shape

  <g class="numbers" transform="scale({1.0 / text_scale})">
    for index in 0..shape.count() {
      // An undetermined cell is always marked.
      if not is_shown(:numbers) and not field.wiring.is_undetermined[index] { continue }
      (cell, lettering) = (shape.cell(index), letterings[index])
      <text
        x={middle(cell.column)}
        y={middle(cell.line)}
        class={look_of(field, index)}
        font-size={lettering.size}
        data-cell={cell_name(cell)}
      >
        {lettering.text}
      </text>
    }
  </g>
}

view Names() {
  live height = number_height(layers.decimals)
  live placed = tags_of(workspace.named, @height)
  live has_number = running.wiring.is_undetermined[selection.index]
    or (is_shown(:numbers) and running.wiring.has_voltage(selection.index))
  live tags = if @has_number {
    clear_of(selection.cell, @placed, workspace.named, @height)
  } else {
    @placed
  }

  <g class="tags">
    for tag in @tags key tag.name.text {
      (area, at) = (tag.area, tag.area.middle())
      turn = if tag.is_upright { -90 } else { 0 }
      <rect
        class.is-faded={tag.is_faded}
        x={area.left}
        y={area.top}
        width={area.width}
        height={area.height}
        rx={tag.size / 4.0}
      />
      <text
        class.is-faded={tag.is_faded}
        transform="translate({at.x} {at.y}) rotate({turn}) scale({1.0 / text_scale})"
        font-size={tag.size * text_scale}
        textLength={tag.length * text_scale}
        lengthAdjust="spacingAndGlyphs"
      >
        {tag.name.text}
      </text>
    }
  </g>
}

view Selection() {
  (block, cell, far) = (selection.block, selection.cell, selection.far_cell)
  (width, height) = (block.right - block.left + 1, block.bottom - block.top + 1)

  <g class="selection">
    <rect class="edge" x={block.left} y={block.top} width={width} height={height}/>
    <rect class="range" x={block.left} y={block.top} width={width} height={height}/>
    <rect x={cell.column} y={cell.line} width="1" height="1"/>
    <rect id="far-cell" x={far.column} y={far.line} width="1" height="1" opacity="0"/>
  </g>
}
