import ./pictures { sheet_of, swept_to_rest }
import ./solver { settled_field }
import ./wiring { Wiring }

test "the steepest step is at a spike's tip, and the spark runs from there to the plate" {
  field = swept_to_rest(["90 90 90", ". . .", ". . .", ". 0 .", "0 0 0"])
  [step] = steepest_steps(field) else panic("there's one steepest step")
  expect (step.high, step.low) == (7, 10)
  expect spark_through(field, step) == [1, 4, 7, 10]
}

test "on an even slope every step ties" {
  expect steepest_steps(swept_to_rest(["30 . . 0", "30 . . 0"])).size == 6
}

test "a spark stops at metal" {
  field = swept_to_rest(["30 . M M . 0"])
  expect spark_through(field, steepest_steps(field)[0]) == [0, 1, 2]
}

test "a step between two electrodes doesn't count, and a flat sheet has none" {
  expect steepest_steps(swept_to_rest(["100 0 . 10"])).map(step => (step.high, step.low))
    == [(2, 1), (3, 2)]
  expect steepest_steps(swept_to_rest(["5 . . I 0"])).is_empty()
  expect steepness_of(swept_to_rest(["5 . ."])) == [0.0, 0.0, 0.0]
}

test "a cell's steepness is a fraction of the steepest" {
  expect steepness_of(swept_to_rest(["8 . 0 . 4"])).map(part => part.round_to(3))
    == [1.0, 1.0, 1.0, 0.5, 0.5]
}

fn solved_then_swept(row: Str) -> Field { settled_field(Wiring(sheet_of([row]))) }

test "steps that round alike tie, even those that would be too faint to name by themselves" {
  // They're 0.01 / 4 V and 0.01 / 3 V, and both read 0.003.
  expect steepest_steps(solved_then_swept("200 . . . 200.01 I 200 . . 200.01")).size == 7

  // A step has to be over 0.95 V here. These are 1 V and 0.95 V, and both read 1.0.
  faint = "1900 I 0{" .".repeat(19)} 19"
  expect steepest_steps(solved_then_swept(faint)).is_empty()
  expect steepest_steps(solved_then_swept("{faint} I 0 . 2")).size == 22
}
