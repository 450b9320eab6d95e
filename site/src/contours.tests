import ./landscapes { Landscape }
import ./pictures { settled }
import ./solver { solved_field }
import ./wiring { Wiring }

fn step_in_volts(rows: [Str]) -> F64 { to_volts(contour_step(settled(rows).span, 20)) }

test "contours are a round number of volts apart" {
  expect step_in_volts(["0 100"]) == 5.0
  expect step_in_volts(["-100 100"]) == 10.0
  expect step_in_volts(["0 101"]) == 10.0
  expect step_in_volts(["1 4"]) == 0.2
}

test "between two plates the contours are straight, evenly spaced and as long as the plates" {
  segments = contours_of(settled(["0 . . . 100", "0 . . . 100"]))

  // The first two and the last two would be on the plates.
  for line in 3..18 {
    x = 0.5 + F64(line) * 0.2
    on_line = segments.filter(
      segment => (segment.from.x - x).abs() < 0.001 and (segment.to.x - x).abs() < 0.001
    )
    expect on_line.sum(segment => (segment.to.y - segment.from.y).abs()).is_near(2.0, 1e-6)
  }

  expect segments.all(segment => 1.09 < segment.from.x < 3.91)
}

test "no contour crosses an insulator, or slips between two that meet at a corner" {
  expect contours_of(settled(["0 . I . 100"])).is_empty()
  expect contours_of(settled(["0 I", "I 100"])).is_empty()
}

test "every contour is on a blank cell" (landscape: Landscape) {
  set_time_limit(120s)
  sheet = landscape.sheet()
  for segment in contours_of(solved_field(Wiring(sheet))) {
    // One that runs along a side may be on the cell at either hand.
    middle = segment.from.toward(segment.to, 0.5)
    expect round_a_cell.any(((across, down)) => {
      column = (middle.x + F64(across) * 1e-9).floor().to_int_clamped(0, sheet.shape.width - 1)
      line = (middle.y + F64(down) * 1e-9).floor().to_int_clamped(0, sheet.shape.height - 1)
      sheet.cells[line * sheet.shape.width + column] is :blank
    })
  }
}

test "a flat patch that's on a level has no contour inside it" {
  field = settled(["0 . M M M M M . 100", "0 . M . . . M . 100", "0 . M M M M M . 100"])
  expect not contours_of(field).any(segment => 2.6 < segment.from.x < 6.4)
}

expect contours_of(settled(["7 . 7"])).is_empty()
expect contours_of(settled([". ."])).is_empty()
