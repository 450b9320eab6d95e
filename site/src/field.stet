// The numbers on a sheet, and the sweep that replaces each with the average of its neighbors.
import ./sheet { Sheet }
import ./span { Span, span_of }
import ./volts { Nanovolts, to_volts }
import ./wiring { Wiring, a_cell_with_no_number_averages_nothing }

// The rules hold at all times, and not just once the numbers have settled.
pub type Field {
  pub readonly wiring: Wiring,
  pub readonly span: Span,
  values: List<Nanovolts>,
  pub readonly sweeps: Int = 0,
}
  claim @span.fits(@wiring.sheet)
  claim keeps_rules(@values, @wiring, @span)

spec fn keeps_rules(values: [Nanovolts], wiring: Wiring, span: Span) -> Bool {
  values.size == wiring.leaders.size and every cell, value in values {
    span.has(value)
      and value == values[wiring.leaders[cell]]
      and if wiring.sheet.cells[cell] is :typed(voltage) { value == voltage.nanovolts() }
  }
}

// Every cell that isn't typed starts at zero, or at the typed voltage that's nearest to it.
pub fn Field.new(take sheet: Sheet) -> Field {
  claim result.wiring.sheet == sheet and result.sweeps == 0

  guesses = List.filled(sheet.cells.size, 0)
  Field.from_guesses(Wiring(sheet), guesses)
}

// The same sheet, with its numbers as they were before any sweep.
pub fn Field.restarted(self) -> Field {
  claim result.wiring == @wiring and result.sweeps == 0

  Field.from_guesses(copy @wiring, List.filled(@values.size, 0))
}

// Starts each cell as near to its guess, in nanovolts, as the rules allow.
pub fn Field.from_guesses(take wiring: Wiring, guesses: [Int]) -> Field {
  require guesses.size == wiring.leaders.size
  claim result.wiring == wiring and result.sweeps == 0

  span = span_of(wiring.sheet)
  values: List<Nanovolts> = List.filled_by(
    guesses.size,
    cell => wiring.sheet.cells[cell].nanovolts() else span.nearest(guesses[wiring.leaders[cell]]),
  )

  Field { wiring, span, values }
}

// The field just after an edit, which goes on from the numbers that are showing.
pub fn Field.carried_to(self, take sheet: Sheet) -> Field {
  claim result.wiring.sheet == sheet

  if sheet.shape != @wiring.sheet.shape { return Field(sheet) }
  guesses: List<Int> = List.filled_by(@values.size, cell => @reading(cell) else 0)
  Field.from_guesses(Wiring(sheet), guesses)
}

// The same numbers, counted as having taken so many sweeps.
pub fn Field.after_sweeps(take self, sweeps: Int) -> Field { Field { ..self, sweeps } }

// A cell's number. An insulator and an undetermined cell have none.
pub fn Field.reading(self, cell: Size) -> Nanovolts? {
  require cell < @wiring.leaders.size
  claim never panics

  if @wiring.has_voltage(cell) { @values[cell] } else { none }
}

// The number in volts of the cell that's so far from this one, for drawing.
pub fn Field.volts_at(self, cell: Size, across: Int = 0, down: Int = 0) -> F64? {
  to_volts(try @reading(try @wiring.sheet.shape.offset(cell, across, down)))
}

// What the next sweep will write in a cell.
pub fn Field.next_reading(self, cell: Size) -> Nanovolts? {
  require cell < @wiring.leaders.size
  claim never panics
  claim (result is none) == (@reading(cell) is none)
  claim if result is some(next) { @span.has(next) }

  if @wiring.has_voltage(cell) { next_value(@values, @wiring, @wiring.leaders[cell]) } else { none }
}

// Whether a sweep would leave every number as it is.
pub spec fn Field.is_at_rest(self) -> Bool {
  every cell in 0..@wiring.leaders.size { @next_reading(cell) == @reading(cell) }
}

// Averages every cell at once, from the numbers that were there before. It returns false, and isn't
// counted, if it changes nothing.
pub fn Field.sweep(edit self) -> ignorable Bool {
  claim @wiring == old @wiring
  claim every cell in 0..@values.size { @reading(cell) == (old self).next_reading(cell) }
  claim result == (@values != old @values)
  claim result == not (old self).is_at_rest()
  claim if not result { identical(self, old self) }
  claim @sweeps == old @sweeps + if result { 1 } else { 0 }

  next = @next_values()
  if next == @values { return false }
  @values = next
  @sweeps += 1
  true
}

// The most that the next sweep will change any cell by. The field has settled when that's zero.
pub fn Field.next_change(self) -> Int {
  claim every cell in 0..@values.size {
    if @reading(cell) is some(now) {
      @next_reading(cell) is some(next) and (next - now).abs() <= result
    }
  }

  claim result == 0 or any cell in 0..@values.size {
    @reading(cell) is some(now)
      and @next_reading(cell) is some(next)
      and (next - now).abs() == result
  }

  claim (result == 0) == @is_at_rest()

  next = @next_values()
  var largest = 0
  for cell, value in @values { largest = max(largest, (Int(next[cell]) - value).abs()) }
  largest
}

fn Field.next_values(self) -> List<Nanovolts> {
  claim keeps_rules(result, @wiring, @span)
  claim every cell, value in result { value == next_value(@values, @wiring, @wiring.leaders[cell]) }
  claim every cell, value in result { @wiring.has_voltage(cell) or value == @values[cell] }

  proof a_cell_with_no_number_averages_nothing(@wiring)
  at_leaders: List<Nanovolts> =
    List.filled_by(@values.size, cell => next_value(@values, @wiring, cell))
  @wiring.leaders.map(leader => at_leaders[leader])
}

// The average is rounded toward the value that the cell has. Rounding to the nearest nanovolt could
// leave two neighbors swapping their last digits forever.
fn next_value(values: [Nanovolts], wiring: Wiring, cell: Size) -> Nanovolts {
  proved require cell < values.size == wiring.inputs.size
  claim never panics

  inputs = wiring.inputs[cell]
  if inputs.is_empty() { return values[cell] }
  total = inputs.sum(input => Int(values[input]))
  values[cell] + (total - inputs.size * values[cell]) / inputs.size
}
