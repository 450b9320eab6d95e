import ./pictures { sheet_of }

test "the arms of a U are one piece, but metal that meets at a corner isn't" {
  sheet = sheet_of(["M . M .", "M M M .", ". . . M"])
  expect leaders_of(sheet, :metal) == [6, 1, 6, 3, 6, 6, 6, 7, 8, 9, 10, 11]
}

test "an electrode ends where the voltage changes" {
  expect leaders_of(sheet_of(["5 5 7 . 7"]), :electrode) == [1, 1, 2, 3, 4]
}

test "a diagonal of insulators parts two regions" {
  expect leaders_of(sheet_of([". . I", "M I .", "I 5 ."]), :region) == [3, 3, 2, 3, 4, 8, 6, 8, 8]
}
