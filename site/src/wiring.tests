import ./pictures { sheet_of }

test "a blank cell averages the neighbors that aren't insulators" {
  wiring = Wiring(sheet_of([". 5 .", "I . M", ". . ."]))
  expect wiring.inputs[4] == [1, 5, 7]
  expect wiring.inputs[0] == [1]
  expect wiring.inputs[1].is_empty() and wiring.inputs[3].is_empty()
}

test "a cell in the crook of a piece of metal counts twice" {
  wiring = Wiring(sheet_of(["M . 5", "M M I"]))
  expect wiring.inputs[4] == [1, 1]
  expect wiring.inputs[0].is_empty() and wiring.inputs[3].is_empty()
}

test "an undetermined cell averages nothing" {
  wiring = Wiring(sheet_of(["5 I . ."]))
  expect wiring.inputs.all(inputs => inputs.is_empty())
  expect [0, 1, 2, 3].map(cell => wiring.has_voltage(cell)) == [true, false, false, false]
}
