import ./pictures { block_at, named_of, sheet_of }

fn names_on(named: NamedSheet) -> Text { named.names.map(name => name?.text else ".").join(" ") }

test "a name goes on just the typed and metal cells of a block, in place of any they had" {
  named = named_of(["5 . M I 7 8"], [("A1", "Old"), ("F1", "Old")])
  block = block_at("A1:E1", named.sheet)
  expect names_on(named.with_name(block, "\u{a0}New ")) == "New . New . New Old"
  expect names_on(named.with_name(block, " ")) == ". . . . . Old"
}

test "a name has up to 20 characters, however many bytes they take" {
  character = each("W", "é", "e\u{301}", "雷", "👩‍🔬")
  named = unnamed(sheet_of(["5"]))
  block = named.sheet.shape.whole()
  expect names_on(named.with_name(block, " {character.repeat(20)} ")) == character.repeat(20)
  expect named.with_name(block, character.repeat(21)) fails Refusal.too_long
}

test "a block with nothing to name is refused, even for an empty entry" {
  named = unnamed(sheet_of(["5 . I"]))
  expect named.with_name(
    block_at("B1:C1", named.sheet),
    each("a", ""),
  ) fails Refusal.nothing_to_name
}

test "a cell keeps its name while it's typed or metal, and doesn't get it back" {
  named = named_of(["5 M 5 M"], [("A1:D1", "a")]).with_sheet(sheet_of(["M 7 . I"]))
  expect names_on(named) == "a a . ."
  expect names_on(named.with_sheet(sheet_of(["5 M 5 M"]))) == "a a . ."
}

test "the baseline is dropped with its name's last cell" {
  named = named_of(["5 5 5"], [("A1:B1", "a"), ("C1", "A")]).with_baseline(Name.read("a"))
  expect named.with_sheet(sheet_of([". 5 5"])).baseline == Name.read("a")
  expect named.with_sheet(sheet_of([". . 5"])).baseline is none
  expect named.with_name(block_at("A1:B1", named.sheet), "b").baseline is none
}
