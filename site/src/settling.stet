// How a field is run until it settles.
import ./field { Field }
import ./solver { settled_field, solved_field }

// A long, winding passage can need millions of sweeps, so after this many the rest are skipped.
pub const patience = 30_000

// This keeps a frame short enough for the page to answer a click.
const max_cells_a_frame = 250_000

// A field, and whether it has skipped ahead to the solver's answer since its sheet last changed.
pub type Run { pub readonly field: Field, pub readonly has_skipped: Bool = false }
  // A sheet always settles at the same numbers, whatever was showing before.
  claim if @field.is_at_rest() {
    every cell in 0..@field.wiring.leaders.size {
      @field.reading(cell) == settled_field(@field.wiring).reading(cell)
    }
  }

pub fn Run.new(take field: Field) -> Run { Run { field } }

// The first sweeps go slowly enough to watch, and the later ones, which change little, go faster.
pub fn Run.sweeps_in(self, milliseconds: F64) -> Int {
  wanted = milliseconds * (0.02 + F64(@field.sweeps) / 400.0)
  wanted.to_int_clamped(1, max_cells_a_frame / @field.wiring.sheet.cells.size)
}

pub fn Run.start_over(edit self) {
  claim @field.wiring == old @field.wiring and @field.sweeps == 0 and not @has_skipped

  self = Run(@field.restarted())
}

// Makes up to `count` sweeps, and returns true if one of them changed nothing.
pub fn Run.advance(edit self, count: Int) -> Bool {
  require count > 0
  claim @field.wiring == old @field.wiring
  claim if result { @field.is_at_rest() }
  spec skips = old @field.sweeps >= patience and not old @has_skipped
  claim @has_skipped == (old @has_skipped or skips)
  claim if not skips and not result { @field.sweeps == old @field.sweeps + count }
  claim if not skips and (old @field).is_at_rest() { result and identical(self, old self) }

  if @field.sweeps >= patience and not @has_skipped {
    @field = solved_field(@field.wiring)
    @has_skipped = true
  }

  for _ in 0..count {
    if not @field.sweep() { return true }
  }

  false
}
