// The buttons that run the sweeps, and the line that says how far they've got.
import icons { Icon }
import ./figures { Figure }
import ./running
import ./volts { figure, to_volts }
import ./wiring { Wiring }
import ./workspace

pub view SweepBar() {
  // No control here replaces the sheet, which would take a new Wiring.
  claim before Wiring.new(_) { false }

  <div class="bar" role="group" aria-label="Sweeps">
    <button on.click={running.start_over()}><Icon name={icons.rotate_ccw}/>"Start over"</button>
    <button disabled={running.is_settled} on.click={running.sweep_once()}>
      <Icon name={icons.step_forward}/>"Sweep once"
    </button>
    <button
      class="primary settle"
      disabled={running.is_settled}
      on.click={running.settle_or_pause()}
    >
      if running.is_settling {
        <Icon name={icons.pause}/>"Pause"
      } else {
        <Icon name={icons.play}/>"Settle"
      }
    </button>
    <p
      class="progress"
      class.is-settled={running.is_settled}
      role="status"
      aria-busy={running.is_settling}
    >
      {progress()}
    </p>
    <label class="end">
      <input
        type="checkbox"
        role="switch"
        checked={running.settles_after_edits}
        on.change={running.set_settles_after_edits(checked)}
      />
      "Settle after edits"
    </label>
  </div>
}

fn progress() -> Text {
  sweeps = running.field.sweeps
  if workspace.sheet.cells.all(content => content is not :typed(_)) {
    return "No voltage is typed yet"
  }

  if running.has_skipped {
    return "Sweeps were too slow here, so it was solved directly"
  }

  if running.is_settled and sweeps == 0 { return "Settled" }
  if running.is_settled { return "Settled after {sweeps.with_noun("sweep", "sweeps")}" }
  "Sweep {sweeps.with_commas()}. The next changes a cell by up to {amount(running.next_change)}"
}

fn amount(nanovolts: Int) -> Text {
  match nanovolts {
    0..=999 => "{nanovolts} nV"
    1_000..=999_999 => "{figure(F64(nanovolts) / 1e3, 1)} µV"
    1_000_000..=99_999_999 =>
      "{Figure { digits: Figure.nearest(nanovolts, 4).digits, places: 1 }.text()} mV"
    else => "{figure(to_volts(nanovolts), 2)} V"
  }
}

expect [7, 1_240, 2_500_000, 25_000_000_000].map(amount) == ["7 nV", "1.2 µV", "2.5 mV", "25.00 V"]

expect [1_150, 2_449_999, 1_005_000_000, 20_124_999_999].map(amount)
  == ["1.2 µV", "2.5 mV", "1.01 V", "20.13 V"]
