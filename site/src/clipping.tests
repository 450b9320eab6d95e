import ./landscapes { Landscape }
import ./pictures { Doodle, sheet_of }

const top_left = Block { top: 0, bottom: 0, left: 0, right: 0 }

test "a whole sheet can be copied over another" (doodle: Doodle) {
  sheet = doodle.sheet()
  var other = Sheet(sheet.shape)
  other.fill(sheet.shape.whole(), :metal)
  expect pasted(other, top_left, copied(sheet, sheet.shape.whole())) == sheet
}

test "one value fills the selection" {
  sheet = sheet_of([". . .", ". . ."])
  expect pasted(sheet, Block { top: 0, bottom: 1, left: 1, right: 1 }, "-4\n")
    == sheet_of([". -4 .", ". -4 ."])
}

test "a paste that doesn't fit, or has a word in it, is refused" {
  sheet = sheet_of([". ."])
  expect pasted(sheet, top_left, "1\t2\t3") fails Refusal.too_large
  expect pasted(sheet, top_left, "1\n2") fails Refusal.too_large
  expect pasted(sheet, top_left, "1\tvolts") fails Refusal.unreadable("B1")
}

test "no text pastes nothing, but a copied blank cell pastes a blank" {
  sheet = sheet_of(["5 ."])
  expect pasted(sheet, top_left, "") == sheet
  blank = copied(sheet, Block { top: 0, bottom: 0, left: 1, right: 1 })
  expect pasted(sheet, top_left, blank) == sheet_of([". ."])
}

test "a range that's copied lands in the same cells of another sheet" (
  landscape: Landscape,
  a: u16,
  b: u16,
) {
  sheet = landscape.sheet()
  shape = sheet.shape
  block = Block.between(shape.cell(Int(a) % shape.count()), shape.cell(Int(b) % shape.count()))
  var other = Sheet(shape)
  other.fill(shape.whole(), :metal)
  for index, content in pasted(other, block, copied(sheet, block)).cells {
    expect content == if block.has(shape.cell(index)) { sheet.cells[index] } else { :metal }
  }
}
