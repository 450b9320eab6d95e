import test_tabs { BoundingBox, BrowserTab, css }
import ./driving {
  choose, choose_decimals, name_cells, open_example, open_page, open_spike, select, set,
}
import ./names { parts_in }
import ./scenes { Scene }

with test_tabs

fn is_inside(inner: BoundingBox, outer: BoundingBox) -> Bool {
  outer.x - 1.0 <= inner.x
    and inner.x + inner.width <= outer.x + outer.width + 1.0
    and outer.y - 1.0 <= inner.y
    and inner.y + inner.height <= outer.y + outer.height + 1.0
}

test "an example's names are large, and cover neither each other nor a blank cell's number" {
  set_time_limit(120s)
  scene = each(Scene.all)
  tab = open_page("/#sheet=1x1_x1")
  tab.resize(1440, 900)
  choose(tab, "Examples", scene.title)
  expect tab.texts(css(".tags text")) == parts_in(scene.named().names).map(name => name.text)
  (plates, texts) = (tab.bounding_boxes(css(".tags rect")), tab.bounding_boxes(css(".tags text")))
  cells = tab.bounding_boxes(css(".fills .open, .fills .undetermined"))
  for at, plate in plates {
    expect is_inside(texts[at], plate) and is_inside(plate, tab.bounding_box(css(".fills")))
    expect min(texts[at].width, texts[at].height) >= 24.0
    expect plates.count(other => other.overlaps(plate)) == 1

    // A number is in the middle of its cell, however long it grows as the sheet settles.
    for cell in cells {
      number = BoundingBox {
        x: cell.x + 2.0,
        y: cell.y + cell.height * 0.3,
        width: cell.width - 4.0,
        height: cell.height * 0.4,
      }

      expect not number.overlaps(plate)
    }
  }
}

test "a new name is written on the grid, and the Names box hides it" {
  tab = open_spike()
  name_cells(tab, "D4", "<b> & co")
  expect tab.texts(css(".tags text")) == ["<b> & co"]
  tab.click("Names")
  expect tab.count(css(".tags")) == 0 and tab.count(css(".comparison")) == 1
}

fn is_hidden_by_a_name(tab: BrowserTab, cell: Str) -> Bool {
  // A line of text has some room above and below its digits.
  line = tab.bounding_box(css("[data-cell={cell}]"))
  digits = BoundingBox { ..line, y: line.y + line.height * 0.15, height: line.height * 0.7 }
  tab.bounding_boxes(css(".tags rect")).any(plate => plate.overlaps(digits))
}

test "Along makes way for the selected F7, and goes back when the selection leaves" {
  set_time_limit(120s)
  tab = open_example("Two loose needles")
  for choice in ["Auto", "0"] {
    choose_decimals(tab, choice)
    expect tab.value("Selected cells") == "F7" and not is_hidden_by_a_name(tab, "F7")
    expect tab.texts(css(".tags text")).has("Along") and tab.count(css(".is-faded")) == 0
  }

  select(tab, "A2")
  expect is_hidden_by_a_name(tab, "F7")
}

test "a name stays put if the selected cell shows no number" {
  tab = open_page("/#sheet=17x13_x221")
  set(tab, "E5", "9")
  name_cells(tab, "E5", "Tip")
  aside = tab.attribute(css(".tags rect"), "y")
  tab.click("Numbers")
  expect tab.attribute(css(".tags rect"), "y") == "4.05" and aside != "4.05"
}

test "the name of a single selected cell can be read, and so can its number" {
  set_time_limit(120s)
  (shape, cell) =
    each(("27x19_x513", "A1"), ("27x19_x513", "N9"), ("27x19_x513", "AA19"), ("7x5_x35", "D3"))
  tab = open_page("/#sheet={shape}")
  choose_decimals(tab, "0")
  set(tab, "B2", "75")
  set(tab, cell, "M")
  name_cells(tab, cell, "A bead")
  expect tab.texts(css(".tags text:not(.is-faded)")) == ["A bead"]
  expect not is_hidden_by_a_name(tab, cell)
}

test "a name that has nowhere to go fades while it's on the selected cell" {
  tab = open_page("/#sheet=15x1_5x1_x14")
  name_cells(tab, "A1", "Tip")
  expect tab.texts(css(".tags text.is-faded")) == ["Tip"]
  select(tab, "O1")
  expect tab.texts(css(".tags text:not(.is-faded)")) == ["Tip"]
}
