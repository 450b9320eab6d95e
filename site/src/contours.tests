import ./landscapes { Landscape }
import ./levels { round_levels }
import ./pictures { swept_to_rest }
import ./solver { solved_field }
import ./wiring { Wiring }

pub fn round_contours(field: Field, max_bands: Int = 20) -> List<Segment> {
  contours_of(field, round_levels(field.span, max_bands).volts)
}

test "between two plates the contours are straight, evenly spaced and as long as the plates" {
  segments = round_contours(swept_to_rest(["0 . . . 100", "0 . . . 100"]))

  // The first two and the last two would be on the plates.
  for line in 3..18 {
    x = 0.5 + F64(line) * 0.2
    on_line = segments.filter(
      segment => (segment.from.x - x).abs() < 0.001 and (segment.to.x - x).abs() < 0.001
    )
    expect on_line.sum(segment => (segment.to.y - segment.from.y).abs()).is_near(2.0, 1e-6)
  }

  expect segments.all(segment => 1.09 < segment.from.x < 3.91)
}

test "no contour crosses an insulator, or slips between two that meet at a corner" {
  expect round_contours(swept_to_rest(["0 . I . 100"])).is_empty()
  expect round_contours(swept_to_rest(["0 I", "I 100"])).is_empty()
}

test "every contour is on a blank cell" (landscape: Landscape) {
  set_time_limit(120s)
  sheet = landscape.sheet()
  for segment in round_contours(solved_field(Wiring(sheet))) {
    // One that runs along a side may be on the cell at either hand.
    middle = segment.from.toward(segment.to, 0.5)
    expect round_a_cell.any(((across, down)) => {
      column = (middle.x + F64(across) * 1e-9).floor().to_int_clamped(0, sheet.shape.width - 1)
      line = (middle.y + F64(down) * 1e-9).floor().to_int_clamped(0, sheet.shape.height - 1)
      sheet.cells[line * sheet.shape.width + column] is :blank
    })
  }
}

test "a flat patch that's on a level has no contour inside it" {
  field = swept_to_rest(["0 . M M M M M . 100", "0 . M . . . M . 100", "0 . M M M M M . 100"])
  expect not round_contours(field).any(segment => 2.6 < segment.from.x < 6.4)
}

expect round_contours(swept_to_rest(["7 . 7"])).is_empty()
expect round_contours(swept_to_rest([". ."])).is_empty()
