import ./pictures { settled }

fn step_in_volts(rows: [Str]) -> F64 { to_volts(contour_step(settled(rows).span, 20)) }

test "contours are a round number of volts apart" {
  expect step_in_volts(["0 100"]) == 5.0
  expect step_in_volts(["-100 100"]) == 10.0
  expect step_in_volts(["0 101"]) == 10.0
  expect step_in_volts(["1 4"]) == 0.2
}

test "between two plates the contours are straight, evenly spaced and as long as the plates" {
  segments = contours_of(settled(["0 . . . 100", "0 . . . 100"]))
  for line in 1..20 {
    x = 0.5 + F64(line) * 0.2
    on_line = segments.filter(
      segment => (segment.from.x - x).abs() < 0.001 and (segment.to.x - x).abs() < 0.001
    )
    expect on_line.sum(segment => (segment.to.y - segment.from.y).abs()).is_near(2.0, 1e-6)
  }

  expect segments.all(segment => 0.69 < segment.from.x < 4.31)
}

test "no contour crosses an insulator, or slips between two that meet at a corner" {
  expect contours_of(settled(["0 . I . 100"])).is_empty()
  expect contours_of(settled(["0 I", "I 100"])).is_empty()
}

test "a flat patch that's on a level has no contour inside it" {
  field = settled(["0 . M M M M M . 100", "0 . M . . . M . 100", "0 . M M M M M . 100"])
  expect not contours_of(field).any(segment => 2.6 < segment.from.x < 6.4)
}

expect contours_of(settled(["7 . 7"])).is_empty()
expect contours_of(settled([". ."])).is_empty()
