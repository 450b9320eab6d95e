// Draws the two layers that show the field itself, which are the contours and the arrows.
import ./arrows { arrows_of }
import ./contours { contours_of }
import ./dashes { without_dashes }
import ./drawing { path_through }
import ./field { Field }
import ./layers { is_shown }
import ./levels { levels_for }
import ./running
import ./workspace

pub live levels = levels_for(workspace.sheet, running.field.span, is_shown(:numbers))

// `row_heights` are those of the numbers, if they're showing.
pub view Contours(field: Field, row_heights: List<F64>?) {
  whole = contours_of(field, @levels.volts)
  segments = if row_heights is some(heights) { without_dashes(whole, heights) } else { whole }

  <path
    class="contours"
    d={segments.map(segment => path_through([segment.from, segment.to])).join("")}
  />
}

pub view Arrows(field: Field) {
  arrows = arrows_of(field)
  strongest = arrows.map(arrow => arrow.strength()).max() else 0.0

  <path
    class="arrows"
    d={arrows.map(arrow => path_through(arrow.outline(strongest)) + "Z").join("")}
  />
}
