// How a field is run until it settles.
import ./field { Field }
import ./sheet { Sheet }
import ./solver { settled_field }

// A long, winding passage can need millions of sweeps, so after this many the rest are skipped.
pub const patience = 30_000

// In nanovolts, half of the smallest digit that the page ever shows.
const least_visible = 50_000

// This keeps a frame short enough for the page to answer a click.
const max_cells_a_frame = 250_000

// A field, and whether it has skipped ahead to numbers that its sweeps hadn't reached.
pub type Run { pub readonly field: Field, pub readonly has_skipped: Bool = false }
  // A sheet always settles at the same numbers, whatever was showing before.
  claim if @field.is_at_rest() {
    every cell in 0..@field.wiring.leaders.size {
      @field.reading(cell) == settled_field(@field.wiring).reading(cell)
    }
  }

// A sweep drops any change of less than a nanovolt, so sweeps stop just short of the answer, on the
// side that they came from. That can tip a figure's last digit, so the solver has the last word.
pub fn Run.new(take field: Field) -> Run {
  spec is_under_way = not (old field).is_at_rest() and (old field).sweeps < patience
  claim result.field.wiring == field.wiring and result.field.sweeps == field.sweeps
  claim if is_under_way {
    result.field == field and not result.has_skipped
  } else {
    result.field.is_at_rest()
  }

  // No number jumps by enough to see unless the page says so.
  claim result.has_skipped or every cell in 0..field.wiring.leaders.size {
    ((result.field.reading(cell) else 0) - (field.reading(cell) else 0)).abs() < least_visible
  }

  is_moving = field.next_change() > 0
  if is_moving and field.sweeps < patience { return Run { field } }
  answer = settled_field(copy field.wiring).after_sweeps(field.sweeps)
  Run { field: answer, has_skipped: is_moving or look_different(field, answer) }
}

fn look_different(a: Field, b: Field) -> Bool {
  for cell in 0..a.wiring.leaders.size {
    if (Int(a.reading(cell) else 0) - (b.reading(cell) else 0)).abs() >= least_visible {
      return true
    }
  }

  false
}

// The first sweeps go slowly enough to watch, and the later ones, which change little, go faster.
pub fn Run.sweeps_in(self, milliseconds: F64) -> Int {
  wanted = milliseconds * (0.02 + F64(@field.sweeps) / 400.0)
  wanted.to_int_clamped(1, max_cells_a_frame / @field.wiring.sheet.cells.size)
}

// Goes on to a sheet that may have been edited, and if it has, starts or stops settling.
pub fn Run.carry_to(edit self, sheet: Sheet, edit is_settling: Bool, settles_after_edits: Bool) {
  claim @field.wiring.sheet == sheet

  // So a change of names or baseline leaves the numbers, the sweeps and the run just as they were.
  claim if sheet == old @field.wiring.sheet {
    identical(self, old self) and is_settling == old is_settling
  } else {
    is_settling == settles_after_edits
  }

  if sheet == @field.wiring.sheet { return }
  self = Run(@field.carried_to(sheet))
  is_settling = settles_after_edits
}

pub fn Run.start_over(edit self) {
  claim @field.wiring == old @field.wiring and @field.sweeps == 0
  claim not @has_skipped

  // Numbers that are at rest from the start are the answer already, so there's nothing to skip.
  self = Run { field: Run(@field.restarted()).field }
}

// Makes up to `count` sweeps, and returns whether the field has settled.
pub fn Run.advance(edit self, count: Int) -> ignorable Bool {
  require count > 0
  claim @field.wiring == old @field.wiring
  claim result == @field.is_at_rest()
  claim if not result {
    @field.sweeps == old @field.sweeps + count and not @has_skipped
  }

  claim if (old @field).is_at_rest() { identical(self, old self) }

  // Sweep once writes what the side panel said that it would.
  claim if count == 1 and not result {
    every cell in 0..@field.wiring.leaders.size {
      @field.reading(cell) == (old @field).next_reading(cell)
    }
  }

  if @field.next_change() == 0 { return true }
  var field = copy @field
  for done in 0..count {
    invariant done > 0 or field == @field
    invariant done != 1 or every cell in 0..field.wiring.leaders.size {
      field.reading(cell) == @field.next_reading(cell)
    }

    if not field.sweep() { break }
  }

  self = Run(field)
  @field.next_change() == 0
}
