// What's drawn on the grid, which the person chooses.
import ./labels { Decimals }

pub table Layer | label: Str {
  numbers       | "Numbers"
  contours      | "Contours"
  names         | "Names"
  arrows        | "Arrows"
  spark         | "Spark"
  discs         | "Discs"
}

var hidden = Set<Layer>()
pub var decimals = Decimals.auto

// On a phone, a whole sheet's numbers are too small to read, so it can be drawn wider and scrolled.
pub var is_zoomed = false

pub fn is_shown(layer: Layer) -> Bool { not @hidden.has(layer) }

pub view LayerBar() {
  <div class="bar" role="group" aria-label="Layers">
    <DecimalsChoice/>
    for layer in Layer.all {
      <label>
        <input
          type="checkbox"
          checked={is_shown(layer)}
          on.change={if checked { @hidden.swap_remove(layer) } else { @hidden.add(layer) }}
        />
        {layer.label}
      </label>
    }
    <label class="zoom"><input type="checkbox" checked={edit @is_zoomed}/>"Zoom"</label>
  </div>
}

// It's a select, so that a digit that's pressed in it picks decimals, and doesn't begin a voltage.
view DecimalsChoice() {
  <label class="decimals">
    "Decimals"
    <select autocomplete="off" value={edit @decimals}>
      for choice in Decimals.all { <option value={choice.name}>{choice.label}</option> }
    </select>
  </label>
}
