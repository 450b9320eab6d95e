import ./pictures { sheet_of }
import ./scenes { Scene }
import ./span { span_of }

fn step_in_volts(rows: [Str]) -> F64 { to_volts(round_levels(span_of(sheet_of(rows)), 20).step) }

test "contours are a round number of volts apart" {
  expect step_in_volts(["0 100"]) == 5.0
  expect step_in_volts(["-100 100"]) == 10.0
  expect step_in_volts(["0 101"]) == 10.0
  expect step_in_volts(["1 4"]) == 0.2
}

// The sheet's rows are separated by slashes.
fn between_rows(picture: Str) -> Text? {
  sheet = sheet_of(picture.split('/').list())
  levels = try levels_between_rows(sheet, span_of(sheet), 12)
  "{to_volts(levels.step)}: {levels.volts.map(volts => volts.to_fixed(0)).join(" ")}"
}

test between_rows {
  "30 / . / . / 0"                   => "10: 5 15 25"
  "0 / . / . / 100"                  => "33.33: 17 50 83"
  "40 / . / M / M / M / . / 0"       => "10: 5 15 25 35"
  "20 / . / 0 / . / 20"              => "10: 5 15"
  "I 20 I / I . I / I 0 I"           => "10: 5 15"
  "20 20 . / . . . / . 0 0"          => "10: 5 15"
  "20 . . / . . . / 0 . ."           => none
  "20 20 20 / . 0 . / . . . / 0 0 0" => none
  "20 10 / . . / 0 0"                => none
  "20 / . / I / . / 0"               => none
  "20 / . / 20 / 0"                  => none
}

test "the examples' contours are at round voltages" {
  sheet = each(Scene.all).sheet()
  expect levels_between_rows(sheet, span_of(sheet), 12) is none
}
