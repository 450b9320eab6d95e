import extra/data_table/cells { Cell }
import ./pictures { sheet_of }

test "filling a range changes just that range" {
  var sheet = sheet_of(["5 . .", ". . I"])
  sheet.fill(Block.between(Cell { line: 1, column: 2 }, Cell { line: 0, column: 1 }), :metal)
  expect sheet == sheet_of(["5 M M", ". M M"])
}

test "a cell's entry reads back" (content: Content) {
  expect Content.read(content.entry()) == content
}

expect Content.read(" Metal ") == Content.metal
expect Content.read("wood") is none
expect Sheet.of(Shape { width: 2, height: 1 }, [:blank]) is none
