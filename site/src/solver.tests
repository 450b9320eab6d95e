import ./landscapes { Landscape, Terrain, largest, worst_imbalance }
import ./pictures { Doodle, sheet_of }
import ./sheet { Sheet }

test "sweeps always come to rest, and at the solver's answer" (doodle: Doodle) {
  var swept = Field(doodle.sheet())
  while swept.sweep() { expect swept.sweeps < 100_000 }
  solved = solved_field(swept.wiring)
  for cell in 0..swept.wiring.leaders.size {
    value = swept.reading(cell) else continue
    expect solved.reading(cell) is some(answer) and (Int(answer) - value).abs() < 5000
  }
}

test "a cell's weights are fractions of a whole, and give its value" (doodle: Doodle) {
  wiring = Wiring(doodle.sheet())
  (solver, solved) = (Solver(wiring), solved_field(wiring))
  for cell in 0..wiring.leaders.size {
    value = solved.reading(cell) else continue
    var whole = 0.0, total = 0.0
    for other, weight in solver.weights(wiring, cell) {
      expect weight >= 0.0
      whole += weight
      total += weight * F64(wiring.sheet.cells[other].nanovolts() else 0)
    }

    expect whole.is_near(1.0, 1e-9) and (total - F64(value)).abs() < 10.0
  }
}

test "a piece of metal weighs its neighbors by the sides that they touch" {
  wiring = Wiring(sheet_of(["9 M M 0", "9 M I I"]))
  expect Solver(wiring).weights(wiring, 2).map(weight => weight.to_fixed(2))
    == ["0.33", "0.00", "0.00", "0.33", "0.33", "0.00", "0.00", "0.00"]
}

fn expect_solved(sheet: Sheet) {
  var field = solved_field(Wiring(sheet))
  expect worst_imbalance(field) < 2.0
  while field.sweep() { expect field.sweeps < 100 }
  expect worst_imbalance(field) < 1.0
}

test "the solver balances a sheet of any size, and sweeps soon rest there" (landscape: Landscape) {
  set_time_limit(120s)
  expect_solved(landscape.sheet())
}

test "the solver balances the largest sheets" {
  set_time_limit(120s)
  expect_solved(largest(each(Terrain.all), each(1, 2, 3)))
}
