// The lines and marks that are drawn over the grid.
import ./arrows { arrows_of }
import ./contours { contours_of }
import ./drawing { path_through }
import ./field { Field }

pub view Contours(field: Field, bands: Int) {
  <path
    class="contours"
    d={contours_of(field, bands).map(segment => path_through([segment.from, segment.to])).join("")}
  />
}

pub view Arrows(field: Field) {
  arrows = arrows_of(field)
  strongest = arrows.map(arrow => arrow.strength()).max() else 0.0

  <path
    class="arrows"
    d={arrows.map(arrow => path_through(arrow.outline(strongest)) + "Z").join("")}
  />
}
