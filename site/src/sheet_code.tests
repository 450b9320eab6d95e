import ./landscapes { Terrain, largest }
import ./pictures { Doodle, sheet_of }

// People have this form in their links and their browsers, so it has to go on being read.
expect read_code("3x2_-1.5x2_Ix1_x2_Mx1") == sheet_of(["-1.5 -1.5 I", ". . M"])

test "a sheet reads back" (doodle: Doodle) {
  expect read_code(code_for(doodle.sheet())) == doodle.sheet()
}

test "the largest sheets read back" {
  sheet = largest(each(Terrain.all), 1)
  expect read_code(code_for(sheet)) == sheet
}

test "a code that's cut short, too long or too large is refused" {
  code = each(
    "",
    "2x1",
    "2x1_5x1",
    "2x1_5x3",
    "2x1_5x2_",
    "2x1_qx2",
    "2x1_5x-1_5x3",
    "0x0_x0",
    "42x1_x42",
    "2x1_x99999999999999",
  )
  expect read_code(code) is none
}
