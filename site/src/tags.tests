import ./labels { Decimals }
import ./landscapes { Landscape }
import ./lettering { number_height }
import ./pictures { named_at_random, named_of }

test "each part has one tag, which is at it, inside the picture, and off the selected number" (
  landscape: Landscape,
  decimals: Decimals,
) {
  set_time_limit(120s)
  (sheet, seed) = (landscape.sheet(), landscape.seed)
  longest = Name.read("W".repeat(20))
  names = named_at_random(sheet, seed).names
    .map(name => if name == Name.read("a") { longest } else { name })
  named = NamedSheet(sheet, names, none)
  placed = tags_of(named, number_height(decimals))
  expect_at_their_parts(placed, named)

  selected = sheet.shape.cell(Int(seed) % sheet.cells.size)
  number = Area.around(middle_of(selected), 1.0, number_height(decimals))
  tags = clear_of(selected, placed, named, number_height(decimals))
  expect_at_their_parts(tags, named)
  for at, tag in tags {
    expect tag.is_faded == (tag.area.overlap(number) > 0)
    expect tag == placed[at] or placed[at].area.overlap(number) > 0
  }
}

fn expect_at_their_parts(tags: [Tag], named: NamedSheet) {
  (sheet, names) = (named.sheet, named.names)
  expect tags.map(tag => tag.name) == parts_in(names)
  for tag in tags {
    area = tag.area
    expect 0.0 <= area.left and area.left + area.width <= F64(sheet.shape.width) + 1e-9
    expect 0.0 <= area.top and area.top + area.height <= F64(sheet.shape.height) + 1e-9
    var overlap = 0
    for index, name in names {
      if name == tag.name {
        overlap += area.overlap(Area.around(middle_of(sheet.shape.cell(index)), 1.0, 1.0))
      }
    }

    expect overlap > 0
  }
}

test "long names on neighboring cells keep out of each other's way, and off the numbers" {
  (decimals, height) = each((Decimals.auto, 0.32), (Decimals.one, 0.39), (Decimals.zero, 0.43))
  named = named_of(["9 M . . . 0"], [("A1", "The highest plate"), ("B1", "Some loose metal")])
  tags = tags_of(named, number_height(decimals))
  expect tags[0].area.overlap(tags[1].area) == 0
  numbers = Area { left: 0.0, top: 0.5 - height / 2.0, width: 6.0, height }
  expect tags.all(tag => tag.area.overlap(numbers) == 0)
}
