// Says where the field is strongest, and draws a spark there.
import ./addresses { cell_name }
import ./drawing { Point, middle_of, path_through }
import ./quantities { panel_volts }
import ./running
import ./selection
import ./steepness { Step, spark_through, steepest_steps }
import ./workspace

// If more steps than this are tied, no place is favored enough to draw a spark at.
const max_sparks = 4

// Until the numbers have settled, their steepest step says nothing about the field.
live steepest: List<Step> = if running.is_settled { steepest_steps(running.field) } else { [] }

pub view StrongestField() {
  step = @steepest.first() else return
  shape = workspace.sheet.shape
  (high, low) = (shape.cell(step.high), shape.cell(step.low))
  in_air = if workspace.sheet.cells[step.high] is :blank { high } else { low }

  <section aria-label="Strongest field">
    <h2>
      "Strongest field"
      <span class="drop">"{panel_volts(running.field, step.drop)} per cell"</span>
    </h2>
    <p>
      "In the air, the numbers fall most steeply from "
      <button class="link" on.click={selection.select(in_air, in_air)}>
        "{cell_name(high)} to {cell_name(low)}"
      </button>
      match @steepest.size {
        1 => ", so a spark would start there."
        else => ", and as steeply in {(@steepest.size - 1).with_noun("other place", "other places")}."
      }
    </p>
  </section>
}

pub view Sparks() {
  if @steepest.size > max_sparks { return }

  shape = workspace.sheet.shape

  for step in @steepest key (step.high, step.low) {
    bolt = path_through(
      jagged(spark_through(running.field, step).map(cell => middle_of(shape.cell(cell))))
    )
    start = middle_of(shape.cell(step.high)).toward(middle_of(shape.cell(step.low)), 0.5)
    <g class="spark">
      <path class="glow" d={bolt} pathLength="1"/>
      <path d={bolt} pathLength="1"/>
      <circle cx={start.x} cy={start.y} r="0.13"/>
    </g>
  }
}

// The kinks are only for show. The bolt crosses each side between two cells at its middle, and in
// each cell it swerves to one side.
fn jagged(middles: [Point]) -> List<Point> {
  var points = List<Point>()
  for at in 1..middles.size {
    (from, to) = (middles[at - 1], middles[at])
    swerve = swerves[at % swerves.size]
    if at > 1 {
      points.push(from.moved((to.y - from.y) * swerve, (to.x - from.x) * swerve))
    }

    points.push(from.toward(to, 0.5))
  }

  points
}

const swerves = [0.42, -0.3, -0.5, 0.25, 0.55, -0.4, 0.3]
