import ./contours { round_contours }
import ./landscapes { Landscape }
import ./pictures { swept_to_rest }
import ./solver { solved_field }
import ./wiring { Wiring }

fn length_of(segments: [Segment]) -> F64 {
  segments.sum(segment => (segment.to.x - segment.from.x).hypot(segment.to.y - segment.from.y))
}

test "contours that run along a row are left out just where they're level with its numbers" {
  // They're 0.2 of a cell apart, and the middle row's are at 2.1, 2.3, 2.5, 2.7 and 2.9.
  segments = round_contours(swept_to_rest(["0 0", ". .", ". .", ". .", "100 100"]))
  kept = without_dashes(segments, [0.3, 0.0, 0.5, 0.3, 0.3])
  expect Set.of(kept.map(segment => segment.from.y.to_fixed(1))).keys().sorted().join(" ")
    == "1.1 1.3 1.5 1.7 1.9 2.1 2.9 3.1 3.3 3.7 3.9"
}

test "upright contours are left whole" {
  segments = round_contours(swept_to_rest(["0 . . . 100", "0 . . . 100"]))
  expect not segments.is_empty() and without_dashes(segments, [0.5, 0.5]) == segments
}

// The length of the parts that are level with a row's numbers, and of the rest.
fn lengths_by_level(segments: [Segment], heights: [F64]) -> (F64, F64) {
  var level = 0.0
  for segment in segments {
    (top, bottom) = (min(segment.from.y, segment.to.y), max(segment.from.y, segment.to.y))
    for line, height in heights {
      (upper, lower) = (F64(line) + 0.5 - height / 2.0, F64(line) + 0.5 + height / 2.0)
      if bottom <= upper or lower <= top { continue }
      part = if top == bottom {
        1.0
      } else {
        (min(bottom, lower) - max(top, upper)) / (bottom - top)
      }

      level += part * length_of([segment])
    }
  }

  (level, length_of(segments) - level)
}

test "no flat piece is level with the numbers, and all that's between the rows is kept" (
  landscape: Landscape,
) {
  set_time_limit(120s)
  sheet = landscape.sheet()
  heights = List.filled_by(sheet.shape.height, line => [0.225, 0.375, 0.525][line % 3])
  segments = round_contours(solved_field(Wiring(sheet)), 12)
  kept = without_dashes(segments, heights)
  flat = kept.filter(
    segment => (segment.to.y - segment.from.y).abs() < 0.99 * (segment.to.x - segment.from.x).abs()
  )
  expect lengths_by_level(flat, heights).0 < 1e-6
  expect (lengths_by_level(kept, heights).1 - lengths_by_level(segments, heights).1).abs() < 1e-6
}
