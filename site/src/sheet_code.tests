import unicode
import ./landscapes { Terrain, largest }
import ./pictures { Doodle, named_at_random, named_of, sheet_of }

// People have this form in their links and their browsers, so it has to go on being read.
expect read_code("3x2_-1.5x2_Ix1_x2_Mx1") == unnamed(sheet_of(["-1.5 -1.5 I", ". . M"]))

expect read_code("4x1_5x2_x1_Mx1~42_c3a9x2_x1_42x1")
  == named_of(["5 5 . M"], [("A1:B1", "é"), ("D1", "B")]).with_baseline(Name.read("B"))

test "a sheet reads back" (doodle: Doodle, seed: u32) {
  for named in [unnamed(doodle.sheet()), named_at_random(doodle.sheet(), seed)] {
    expect read_code(code_for(named)) == named
  }
}

test "any name reads back, and needs no escaping in a link" (entry: Text) {
  name = Name.read(unicode.first_graphemes(entry, 20))
  named = NamedSheet(sheet_of(["5"]), [name], name)
  expect read_code(code_for(named)) == named
  expect code_for(named).percent_encode() == code_for(named)
}

test "the largest sheets read back" {
  sheet = largest(each(Terrain.all), 1)
  for named in [unnamed(sheet), named_at_random(sheet, 1)] {
    expect read_code(code_for(named)) == named
  }
}

test "a code that's cut short, too long or too large is refused" {
  code = each(
    "",
    "2x1",
    "2x1_5x1",
    "2x1_5x3",
    "2x1_5x2_",
    "2x1_qx2",
    "2x1_5x-1_5x3",
    "0x0_x0",
    "42x1_x42",
    "2x1_x99999999999999",
    "2x1_5x2~",
    "2x1_5x2~41",
    "2x1_5x2~41_41x1",
    "2x1_5x2~41_41x3",
    "2x1_5x2~_4x2",
    "2x1_5x2~_ffx2",
    "2x1_5x2~_20x2",
    "2x1_5x2~_{"41".repeat(21)}x2",
  )
  expect read_code(code) is none
}
