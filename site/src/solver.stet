// Solves all the averages at once, as simultaneous equations. Each says that a cell's value, times
// the number of its inputs, less the inputs that are unknown, equals the inputs that are typed.
// Their matrix is symmetric, so this takes its Cholesky factor.
import ./field { Field }
import ./wiring { Wiring }

// A row of a lower triangular matrix, from its first entry that isn't zero up to the diagonal. A
// cell's inputs are near it, and a piece of metal is led by its last cell, so most rows are short.
type Row { first: Size, entries: List<F64> }

fn Row.at(self, column: Size) -> F64 { @entries[column - @first] }

pub type Solver { rows: List<Row> }

pub fn Solver.new(wiring: Wiring) -> Solver {
  var rows = List<Row>()
  for cell in 0..wiring.inputs.size { rows.push(factored(equation_of(wiring, cell), rows)) }
  Solver { rows }
}

fn equation_of(wiring: Wiring, cell: Size) -> Row {
  earlier = wiring.inputs[cell]
    .map(input => wiring.leaders[input])
    .filter(leader => leader < cell and not wiring.inputs[leader].is_empty())
  first = earlier.min() else cell
  var entries = List.filled(cell - first, 0.0)
  for leader in earlier { entries[leader - first] -= 1.0 }

  // A cell that has no inputs gets an equation that involves no other.
  entries.push(F64(max(wiring.inputs[cell].size, 1)))
  Row { first, entries }
}

fn factored(take row: Row, above: [Row]) -> Row {
  for column in row.first..above.size {
    other = above[column]
    row.entries[column - row.first] =
      (row.at(column) - overlap(row, other, column)) / other.at(column)
  }

  diagonal = above.size
  row.entries[diagonal - row.first] = (row.at(diagonal) - overlap(row, row, diagonal)).sqrt()
  row
}

// The dot product of two rows, before the column `end`.
fn overlap(a: Row, b: Row, end: Size) -> F64 {
  var total = 0.0
  for column in max(a.first, b.first)..end { total += a.at(column) * b.at(column) }
  total
}

// Turns each equation's right-hand side into its unknown.
fn Solver.solve(self, take numbers: List<F64>) -> List<F64> {
  for cell, row in @rows {
    for column in row.first..cell { numbers[cell] -= row.at(column) * numbers[column] }
    numbers[cell] /= row.at(cell)
  }

  for cell, row in reverse @rows {
    numbers[cell] /= row.at(cell)
    for column in row.first..cell { numbers[column] -= row.at(column) * numbers[cell] }
  }

  numbers
}

// For each typed cell, the fraction of its voltage that's in this cell's settled value. The matrix
// is symmetric, so one solve gives them all.
pub fn Solver.weights(self, wiring: Wiring, cell: Size) -> List<F64> {
  require wiring.has_voltage(cell) and @rows.size == wiring.sheet.cells.size
  claim result.size == wiring.sheet.cells.size

  // Only a typed cell contributes, and it owes everything to itself.
  claim every other, content in wiring.sheet.cells { content is :typed(_) or result[other] == 0.0 }
  claim if wiring.sheet.cells[cell] is :typed(_) {
    every other, weight in result {
      weight == if other == cell { 1.0 } else { 0.0 }
    }
  }

  var weights = List.filled(@rows.size, 0.0)
  if wiring.sheet.cells[cell] is :typed(_) {
    weights[cell] = 1.0
    return weights
  }

  influence = @solve(List.filled_by(@rows.size, other => if other == wiring.leaders[cell] {
    1.0
  } else {
    0.0
  }))

  for other, inputs in wiring.inputs {
    for input in inputs {
      if wiring.sheet.cells[input] is :typed(_) { weights[input] += influence[other] }
    }
  }

  weights
}

// The numbers that a sheet settles at. Rounding the answer to nanovolts may leave a sweep to make.
pub fn settled_field(take wiring: Wiring) -> Field {
  claim result.wiring == wiring and result.is_at_rest()

  var field = solved_field(wiring)
  while field.sweep() {}
  field
}

// A field that starts at the answer. At thousands of volts, floats leave one solve a nanovolt or so
// out, which a second one mends.
pub fn solved_field(take wiring: Wiring) -> Field {
  claim result.wiring == wiring

  solver = Solver(wiring)
  start = Field.from_guesses(wiring, List.filled(solver.rows.size, 0))
  solver.corrected(solver.corrected(start))
}

// Solves for how far each number is from the answer, and moves it there.
fn Solver.corrected(self, field: Field) -> Field {
  claim result.wiring == field.wiring

  values: List<Int> = List.filled_by(@rows.size, cell => field.reading(cell) else 0)
  errors = @solve(
    List.filled_by(
      values.size,
      cell => F64(field.wiring.inputs[cell].sum(input => values[cell] - values[input])),
    )
  )

  Field.from_guesses(
    copy field.wiring,
    List.filled_by(values.size, cell => values[cell] - errors[cell].round().to_int_clamped()),
  )
}
