// Finds where on the grid to write each part's name.
import unicode
import extra/data_table/cells { Cell }
import ./drawing { Area, Point, middle_of }
import ./names { Name, NamedSheet, parts_in }
import ./shape { Shape }

// A name on a plate that fills `area`. An upright one reads from the bottom up. `size` is the
// height of its type, and `length` is that of its text.
pub data Tag {
  name: Name,
  area: Area,
  is_upright: Bool,
  size: F64,
  length: F64,
  is_faded: Bool = false,
}

// A plate that's no thicker than this lies above or below the number in its cell.
const thin_plate = 0.33

// A thicker one is at least this thick, so that it hides all of a number.
const thick_plate = 0.9

// A name's type is about one size on the screen. That's a 38th of the width that the sheet has to
// fit in, which on a laptop is about 1.45 times its height.
const stage_width_in_ems = 38.0
const stage_proportions = 1.45

// Whatever the sheet's size, the type is between these fractions of a cell, if the name fits.
const min_type_size = 0.26
const max_type_size = 0.8

// These are in ems.
const plate_thickness = 1.25
const plate_padding = 0.5

// How far a thick plate reaches into a cell when it lies along that cell's edge.
const edge_lap = 0.2

// Each name takes the best of the places that the earlier ones have left. No number is taller
// than `number_height`.
pub fn tags_of(named: NamedSheet, number_height: F64) -> List<Tag> {
  var tags = List<Tag>()
  for name in parts_in(named.names) {
    tags.push(
      best_tag(name, named, number_height, tags)
        else panic("a name fits its sheet one way or the other")
    )
  }

  tags
}

// Each tag that hides this cell's number moves to its best place that doesn't, or fades if it has
// none. The others stay where they are.
pub fn clear_of(
  cell: Cell,
  take tags: List<Tag>,
  named: NamedSheet,
  number_height: F64,
) -> List<Tag> {
  number = Area.around(middle_of(cell), 1.0, number_height)
  for at in 0..tags.size {
    if tags[at].area.overlap(number) == 0 { continue }
    hiding = tags.remove(at)
    moved = best_tag(hiding.name, named, number_height, tags, avoiding: number)
    tags.insert(at, moved else Tag { ..hiding, is_faded: true })
  }

  tags
}

fn best_tag(
  name: Name,
  named: NamedSheet,
  number_height: F64,
  others: [Tag],
  avoiding: Area? = none,
) -> Tag? {
  shape = named.sheet.shape
  var cells = List<Cell>()
  for index, other in named.names {
    if other == name { cells.push(shape.cell(index)) }
  }

  center = center_of(cells)
  plate = plate_for(name, shape, number_height)
  var choices = placings_of(name, plate, cells, shape, may_lap: avoiding is not none)
  if avoiding is some(number) { choices.retain(tag => tag.area.overlap(number) == 0) }
  choices.min_by(
    tag => (
      others.sum(other => other.area.overlap(tag.area)),
      hidden_by(tag, named, number_height),
      tag.is_upright,
      distance(tag.area.middle(), center),
    )
  )
}

fn center_of(cells: [Cell]) -> Point {
  count = F64(cells.size)
  Point {
    x: cells.sum(cell => middle_of(cell).x) / count,
    y: cells.sum(cell => middle_of(cell).y) / count,
  }
}

fn distance(a: Point, b: Point) -> F64 { (a.x - b.x).hypot(a.y - b.y) }

// The sizes of a name's plate and its type, in cells, whichever way it's turned.
type Plate { length: F64, thickness: F64, is_thin: Bool, type_size: F64, text_length: F64 }

fn plate_for(name: Name, shape: Shape, number_height: F64) -> Plate {
  (width, height) = (F64(shape.width), F64(shape.height))
  ems = unicode.graphemes(name.text).list().sum(character => ems_for(character))

  // The type is smaller than usual if the sheet is too short for the name.
  room = max(width, height)
  usual = max(width, stage_proportions * height) / stage_width_in_ems
  wanted = min(usual.clamp(min_type_size, max_type_size), room / (ems + plate_padding))

  // A thin plate makes way for larger numbers.
  is_thin = wanted * plate_thickness <= thin_plate
  size = if is_thin { min(wanted, (1.0 - number_height) / 2.0 / plate_thickness) } else { wanted }

  // A thick plate takes whole cells, so that no number is left half hidden.
  (length, thickness) = (size * (ems + plate_padding), size * plate_thickness)
  Plate {
    length: min(if is_thin { length } else { length.ceil() }, room),
    thickness: if is_thin { thickness } else { max(thickness, thick_plate) },
    is_thin,
    type_size: size,
    text_length: size * ems,
  }
}

// Tags that start, end or are centered at each of a part's cells, and are inside the picture. With
// `may_lap`, a thick one can also lie along a cell's edge, mostly outside it.
fn placings_of(name: Name, plate: Plate, cells: [Cell], shape: Shape, may_lap: Bool) -> List<Tag> {
  (width, height) = (F64(shape.width), F64(shape.height))
  Plate { length, thickness, is_thin, type_size, text_length } = plate
  centered = if is_thin { (1.0 - length) / 2.0 } else { ((1.0 - length) / 2.0).ceil() }
  var sideways: List<F64> = if is_thin { [1.0 - thickness, 0.0] } else { [(1.0 - thickness) / 2.0] }
  if may_lap and not is_thin { sideways.extend([edge_lap - thickness, 1.0 - edge_lap]) }

  var choices = List<Tag>()
  for cell in cells {
    (x, y) = (F64(cell.column), F64(cell.line))
    for along in [centered, 0.0, 1.0 - length] {
      for aside in sideways {
        if length <= width and is_within(y, aside, thickness, height) {
          left = (x + along).clamp(0.0, width - length)
          area = Area { left, top: y + aside, width: length, height: thickness }
          choices.push(Tag { name, area, is_upright: false, size: type_size, length: text_length })
        }

        if length <= height and is_within(x, aside, thickness, width) {
          top = (y + along).clamp(0.0, height - length)
          area = Area { left: x + aside, top, width: thickness, height: length }
          choices.push(Tag { name, area, is_upright: true, size: type_size, length: text_length })
        }
      }
    }
  }

  choices
}

// Whether a plate that's this far aside from a row or a column is still in the picture.
fn is_within(start: F64, aside: F64, thickness: F64, extent: F64) -> Bool {
  0.0 <= start + aside and start + aside + thickness <= extent + 1e-9
}

// About how wide a character is. The text is stretched to the total, so it fits in any font.
fn ems_for(character: Str) -> F64 {
  if unicode.display_width(character) > 1 { return 1.1 }
  if "mwMW%@".contains(character) { return 0.92 }
  if "fijlrtI .,:;!'|()-".contains(character) { return 0.34 }
  if unicode.lower(character) == character { 0.59 } else { 0.71 }
}

// What a tag hides, from the worst: blank cells' numbers, what's outside its part, and other
// numbers.
fn hidden_by(tag: Tag, named: NamedSheet, number_height: F64) -> (Int, Int, Int) {
  (shape, area) = (named.sheet.shape, tag.area)
  var blank_numbers = 0, outside = 0, other_numbers = 0
  for line in cells_along(area.top, area.height, shape.height) {
    for column in cells_along(area.left, area.width, shape.width) {
      cell = Cell { line, column }
      index = shape.index(cell)
      if named.names[index] != tag.name {
        outside += area.overlap(Area.around(middle_of(cell), 1.0, 1.0))
      }

      if area.overlap(Area.around(middle_of(cell), 1.0, number_height)) == 0 { continue }
      if named.sheet.cells[index] is :blank { blank_numbers += 1 } else { other_numbers += 1 }
    }
  }

  (blank_numbers, outside, other_numbers)
}

// The lines or the columns that a stretch passes over, of the `count` that there are.
fn cells_along(start: F64, length: F64, count: Int) -> List<Size> {
  first = start.floor().to_int_clamped(0, count)
  List.filled_by((start + length).ceil().to_int_clamped(first, count) - first, at => first + at)
}
