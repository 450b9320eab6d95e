// Each lesson says something about its example's numbers, and these check that it's true.
import ./addresses { read_corners }
import ./field { Field }
import ./names { is_conductor }
import ./solver { solved_field }
import ./steepness { steepest_steps }
import ./wiring { Wiring }

fn solved_without_sweeps(scene: Scene) -> Field { solved_field(Wiring(scene.sheet())) }

fn index_of(field: Field, name: Str) -> Size {
  shape = field.wiring.sheet.shape
  shape.index((read_corners(name, shape) else panic("there's no such cell")).0)
}

fn volts(field: Field, name: Str) -> F64 {
  field.volts_at(index_of(field, name)) else panic("that cell has no number")
}

fn fall(field: Field, from: Str, to: Str) -> F64 { volts(field, from) - volts(field, to) }

test "the rod is as tall as the hill, and has half as much field again" {
  field = solved_without_sweeps(:lightning)
  expect volts(field, "G12") == 0.0 and volts(field, "U12") == 0.0
  expect fall(field, "G11", "G12") > 1.5 * fall(field, "U11", "U12") > 0.0
}

test "the plates' field is even in the middle, and stronger at their ends" {
  field = solved_without_sweeps(:plates)
  expect (fall(field, "N7", "N8") - fall(field, "N9", "N10")).abs() < 0.1
  expect fall(field, "H7", "H8") > fall(field, "N7", "N8")
}

test "there's no field inside the cage" {
  field = solved_without_sweeps(:cage)
  expect ["I10", "K10", "N7", "Q12"].all(name => (volts(field, name) - 50.0).abs() < 1e-6)
}

test "the upright needle gathers the field, and the flat one hardly does" {
  field = solved_without_sweeps(:needles)
  even = 100.0 / 14.0
  expect steepest_steps(field)
    .all(step => step.high == index_of(field, "F3") or step.low == index_of(field, "F11"))
  expect fall(field, "F3", "F4") > 2.0 * even
  expect (fall(field, "P6", "P7") - even).abs() < 0.15 * even
}

test "every typed or metal cell of an example is in a part" {
  named = each(Scene.all).named()
  expect named.names.map(name => name is not none) == named.sheet.cells.map(is_conductor)
}
