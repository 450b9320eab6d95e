import ./landscapes { Landscape, Terrain, largest, worst_imbalance }
import ./pictures { Doodle, sheet_of }
import ./shape { Side }
import ./sheet { Content, Sheet }
import ./solver { solved_field }
import ./volts { Voltage }

// One passage, 21 cells wide, that winds down from 100 V to 0 V.
fn maze() -> List<Text> {
  (open, wall) = (". ".repeat(20), "I ".repeat(20))
  var rows: List<Text> = ["100 {open}"]
  for turn in 0..6 {
    rows.push(if turn % 2 == 0 { "{wall}." } else { ". {wall}" })
    rows.push(if turn == 5 { "{open}0" } else { "{open}." })
  }

  rows
}

test "a maze settles by skipping ahead, to a straight slope along its passage" {
  set_time_limit(120s)
  var run = Run(Field(sheet_of(maze().map(row => row[..]))))
  while not run.advance(1000) { expect run.field.sweeps <= patience }
  expect run.has_skipped and run.field.next_change() == 0

  // The middle of the middle row is half way along.
  expect run.field.reading(6 * 21 + 10) == 50_000_000_000
}

test "an ordinary sheet settles by sweeps alone" {
  var run = Run(Field(sheet_of(["100 . . 0"])))
  expect run.sweeps_in(16.0) == 1
  expect not run.advance(3) and run.field.sweeps == 3
  expect run.advance(1000) and not run.has_skipped
}

test "starting over gives the numbers that the sheet opened with" {
  sheet = sheet_of(["20 . M 60 I ."])
  var run = Run { field: Field(sheet), has_skipped: true }
  expect run.advance(1000) and run.field != Field(sheet)
  run.start_over()
  expect run == Run { field: Field(sheet) }
}

// Start over can't report a skip, so the solver mustn't move a sheet that starts at rest.
fn expect_plain_start(sheet: Sheet) {
  var run = Run { field: Field(sheet), has_skipped: true }
  run.start_over()
  expect run == Run { field: Field(sheet) }
}

test "starting over skips nothing, on any sheet" (doodle: Doodle) {
  expect_plain_start(doodle.sheet())
}

test "starting over skips nothing on the largest sheets that start at rest" {
  set_time_limit(120s)
  sheet = largest(each(Terrain.all), 7)
  level = Content.typed(Voltage { hundredths: each(-999_999, 1, 1_000_000) })
  cells = sheet.cells.map(content => if content is :typed(_) { level } else { content })
  expect_plain_start(Sheet.of(sheet.shape, cells) else panic("the shape is the same"))
}

fn expect_to_settle(sheet: Sheet) {
  var run = Run(Field(sheet))
  while not run.advance(500) { expect run.field.sweeps <= patience }
  expect worst_imbalance(run.field) < 1.0

  // If the sweeps came to rest by themselves, they did so within 50 µV of the solver's answer.
  expect not run.has_skipped or run.field.sweeps >= patience
}

test "a sheet of any size settles, metal and all, at the solver's answer" (landscape: Landscape) {
  set_time_limit(120s)
  expect_to_settle(landscape.sheet())
}

test "the largest sheets settle at the solver's answer" {
  set_time_limit(120s)
  expect_to_settle(largest(each(Terrain.all), 7))
}

// A row falls from 0.01 V to 0 V in forty steps. From its last step, a passage winds down to a comb
// of metal and ends there, so all of that is at 250 µV.
fn dead_end() -> List<Text> {
  (open, wall) = (". ".repeat(40), "I ".repeat(40))
  var rows: List<Text> = ["0.01 {". ".repeat(39)}0", "{"I ".repeat(39)}. I"]
  for turn in 0..4 {
    rows.push("{open}.")
    rows.push(if turn % 2 == 0 { ". {wall}" } else { "{wall}." })
  }

  rows + ["M ".repeat(41)] + List.filled(18, "M . ".repeat(20) + "M")
}

test "metal that's fed too slowly for a sweep to move it still settles at the answer" {
  set_time_limit(120s)
  var run = Run(Field(sheet_of(dead_end().map(row => row[..]))))
  while not run.advance(1000) {}
  expect run.field.reading(29 * 41 - 1) == 250_000 and run.has_skipped
}

fn slope(from: Voltage, to: Voltage, blanks: Int, height: Int) -> Sheet {
  row = "{from.entry()} {". ".repeat(blanks)}{to.entry()}"
  sheet_of(List.filled(height, row[..]))
}

type Blanks = Int where 0 <= it <= 39

// The answer is known here without a sweep or a solver.
test "an even slope settles at the nearest nanovolts, whatever its plates were at before" (
  before: Voltage,
  from: Voltage,
  to: Voltage,
  blanks: Blanks,
  height: Side,
) {
  set_time_limit(120s)
  earlier = solved_field(Field(slope(before, before, blanks, height)).wiring)
  var run = Run(earlier.carried_to(slope(from, to, blanks, height)))
  while not run.advance(1000) {}
  steps = blanks + 1
  for cell in 0..(steps + 1) * height {
    gone = cell % (steps + 1)
    exact_times_steps = from.nanovolts() * (steps - gone) + to.nanovolts() * gone
    expect run.field.reading(cell) is some(value)
      and 2 * (value * steps - exact_times_steps).abs() <= steps
  }
}
