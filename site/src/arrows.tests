import ./pictures { swept_to_rest }

fn described(rows: [Str]) -> List<Text> {
  arrows_of(swept_to_rest(rows)).map(
    arrow => "({arrow.at.x}, {arrow.at.y}) falls {arrow.across.to_fixed(1)}, {arrow.down.to_fixed(1)}"
  )
}

test "arrows point from high voltage to low" {
  expect described(["10 . 0", "10 . 0"]) == ["(1, 1) falls 5.0, 0.0", "(2, 1) falls 5.0, 0.0"]
  expect described(["0 0", "4 8"]) == ["(1, 1) falls -2.0, -6.0"]
}

test "an arrow beside an insulator runs along it" {
  expect described(["10 0", "I I"]) == ["(1, 1) falls 10.0, 0.0"]
}

test "there are none where there's no field" {
  expect described(["10 . I 0", "10 . I 0"]).is_empty()
  expect described(["5 .", ". 5"]).is_empty()
}
