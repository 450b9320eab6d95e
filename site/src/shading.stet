// What the cells' colors stand for, and the key that explains them.
import ./colors { Color, color_along, electrode_ramp, steepness_ramp, voltage_ramp }
import ./field { Field }
import ./field_layers
import ./quantities { exact_volts }
import ./running
import ./steepness { steepness_of }

table Shading | label: Str {
  voltage     | "Voltage"
  steepness   | "Steepness"
}

var shading = Shading.voltage

// A color for each cell.
pub live cell_colors = colors_for(running.field, @shading)

fn colors_for(field: Field, by: Shading) -> List<Color> {
  cells = field.wiring.sheet.cells
  steepness = if by is :steepness { steepness_of(field) } else { List<F64>() }
  List.filled_by(cells.size, index => {
    height = field.span.fraction(field.reading(index) else field.span.low)
    match by {
      _ if cells[index] is :typed(_) => color_along(electrode_ramp, height)
      :voltage => color_along(voltage_ramp, height)
      :steepness => color_along(steepness_ramp, steepness[index])
    }
  })
}

pub view Key() {
  span = running.field.span

  if span.low == span.high { return }

  <section aria-label="Key">
    <div class="choice">
      <h2>"Color by"</h2>
      <div class="segmented" role="group" aria-label="Color by">
        for choice in Shading.all {
          <button class="small" aria-pressed={@shading == choice} on.click={@shading = choice}>
            {choice.label}
          </button>
        }
      </div>
    </div>
    match @shading {
      :voltage => <Ramp
        ramp={voltage_ramp}
        from={exact_volts(span.low)}
        to={exact_volts(span.high)}
      />
      :steepness => <Ramp ramp={steepness_ramp} from="Flat" to="Steepest"/>
    }
    <p class="note">
      "Contours are {exact_volts(field_layers.levels.step)} apart. Arrows point downhill."
    </p>
  </section>
}

view Ramp(ramp: [Color], from: Str, to: Str) {
  <div class="ramp">
    <span>{from}</span>
    <svg viewBox="0 0 25 1" preserveAspectRatio="none" aria-hidden="true">
      for at in 0..25 {
        color = color_along(ramp, F64(at) / 24.0)
        <rect x={at} width="1" height="1" fill="rgb({color.red} {color.green} {color.blue})"/>
      }
    </svg>
    <span>{to}</span>
  </div>
}
