const three_by_two = Shape { width: 3, height: 2 }

test "a row doesn't wrap round to the next" {
  expect three_by_two.neighbors(2) == [1, 5]
  expect three_by_two.neighbors(3) == [0, 4]
  expect three_by_two.neighbors(4) == [1, 3, 5]
  expect three_by_two.offset(2, 1, 0) is none
  expect three_by_two.offset(2, -1, 1) == 4
}

expect Shape { width: 1, height: 1 }.neighbors(0).is_empty()
