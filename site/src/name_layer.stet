// Draws each part's name, where tags.stet puts it.
import ./layers { is_shown }
import ./lettering { number_height, text_scale }
import ./running
import ./selection
import ./tags { clear_of, tags_of }
import ./workspace

pub view Names() {
  live height = number_height(layers.decimals)
  live placed = tags_of(workspace.named, @height)
  live has_number = running.wiring.is_undetermined[selection.index]
    or (is_shown(:numbers) and running.wiring.has_voltage(selection.index))
  live tags = if @has_number {
    clear_of(selection.cell, @placed, workspace.named, @height)
  } else {
    @placed
  }

  <g class="tags">
    for tag in @tags key tag.name.text {
      (area, at) = (tag.area, tag.area.middle())
      turn = if tag.is_upright { -90 } else { 0 }
      <rect
        class.is-faded={tag.is_faded}
        x={area.left}
        y={area.top}
        width={area.width}
        height={area.height}
        rx={tag.size / 4.0}
      />
      <text
        class.is-faded={tag.is_faded}
        transform="translate({at.x} {at.y}) rotate({turn}) scale({1.0 / text_scale})"
        font-size={tag.size * text_scale}
        textLength={tag.length * text_scale}
        lengthAdjust="spacingAndGlyphs"
      >
        {tag.name.text}
      </text>
    }
  </g>
}
