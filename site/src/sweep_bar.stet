// The buttons that run the sweeps, and the line that says how far they've got.
import icons { Icon }
import ./quantities { change_in_volts }
import ./running
import ./wiring { Wiring }
import ./workspace

pub view SweepBar() {
  // No control here replaces the sheet, which would take a new Wiring.
  claim before Wiring.new(_) { false }

  <div class="bar" role="group" aria-label="Sweeps">
    <button on.click={running.start_over()}><Icon name={icons.rotate_ccw}/>"Start over"</button>
    <button disabled={running.is_settled} on.click={running.sweep_once()}>
      <Icon name={icons.step_forward}/>"Sweep once"
    </button>
    <button
      class="primary settle"
      disabled={running.is_settled}
      on.click={running.settle_or_pause()}
    >
      if running.is_settling {
        <Icon name={icons.pause}/>"Pause"
      } else {
        <Icon name={icons.play}/>"Settle"
      }
    </button>
    <p
      class="progress"
      class.is-settled={running.is_settled}
      role="status"
      aria-busy={running.is_settling}
    >
      {progress_line()}
    </p>
    <label class="end">
      <input
        type="checkbox"
        role="switch"
        checked={running.settles_after_edits}
        on.change={running.set_settles_after_edits(checked)}
      />
      "Settle after edits"
    </label>
  </div>
}

fn progress_line() -> Text {
  sweeps = running.field.sweeps
  if workspace.sheet.cells.all(content => content is not :typed(_)) {
    return "No voltage is typed yet"
  }

  if running.has_skipped {
    return "Sweeps were too slow here, so it was solved directly"
  }

  if running.is_settled and sweeps == 0 { return "Settled" }
  if running.is_settled { return "Settled after {sweeps.with_noun("sweep", "sweeps")}" }
  change = change_in_volts(running.next_change)
  "Sweep {sweeps.with_commas()}. The next changes a cell by up to {change}"
}
