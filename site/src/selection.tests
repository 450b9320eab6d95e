import test_tabs { BrowserTab, css }
import ./driving { choose, drag, open_example, open_page, point_at_cell, press_keys }

with test_tabs

test "a drag selects a range, and ends when the button is let go" {
  tab = open_example("Small enough to check")
  drag(tab, (5, 4), (2, 2))
  point_at_cell(tab, 7, 5)
  expect tab.value("Selected cells") == "B2:E4"
  expect ["x", "y", "width", "height"].map(
    name => tab.attribute(css(".selection .range"), name) else ""
  ) == ["1", "1", "4", "3"]
}

test "a drag that leaves the grid stops at its edge" {
  tab = open_example("Small enough to check")
  drag(tab, (3, 3), (8, 0))
  expect tab.value("Selected cells") == "C1:G3"
}

test "the headings select whole rows and columns" {
  tab = open_example("Small enough to check")
  drag(tab, (0, 2), (0, 3))
  expect tab.value("Selected cells") == "A2:G3"
  drag(tab, (4, 0), (4, 0))
  expect tab.value("Selected cells") == "D1:D5"
}

test "the arrow keys move the selection, and with Shift they stretch it" {
  tab = open_page()
  tab.press_in(css("#board"), "up")
  expect tab.value("Selected cells") == "G10"
  press_keys(tab, "shift+right shift+right shift+down")
  expect tab.value("Selected cells") == "G10:I11"
  press_keys(tab, "home left")
  expect tab.value("Selected cells") == "A10"
}

test "the arrow keys work before anything has been clicked" {
  tab = open_page()
  press_keys(tab, "up up m")
  expect tab.count(css("[data-cell=G9].metal")) == 1 and tab.count(css("[data-cell=G11].open")) == 1
}

test "the arrow keys work after choosing an example or ticking a layer" {
  tab = open_page()
  choose(tab, "Examples", "Small enough to check")
  if each(false, true) { tab.click("Arrows") }
  press_keys(tab, "up shift+right")
  expect tab.value("Selected cells") == "D2:E2"
}

test "an open menu keeps the arrow keys" {
  tab = open_example("Small enough to check")
  tab.click("Examples")
  before = tab.texts(css("[role=menuitem]:focus"))
  tab.press("down")
  expect tab.texts(css("[role=menuitem]:focus")) != before and tab.value("Selected cells") == "D3"
}

// The sheet has 52 electrodes, so that the shares' table has pages, at any size that these keys
// pick.
test "wherever Tab can go, the arrows move the selection just if M would edit it" {
  set_time_limit(5m)
  electrodes = List.filled_by(26, at => "_{at}x1").join("")
  tab = open_page("/?sheet=26x3{electrodes}_x26{electrodes}")
  driving.set(tab, "A1", "-1")
  choose(tab, "New", "9 × 7 cells")
  choose(tab, "Earlier", "Sheet 1, 26 × 3 cells")
  driving.select(tab, "B2")
  var fields = 0, others = 0
  loop {
    tab.press("tab")
    is_field = tab.count(css("input:not([type=checkbox]):focus, select:focus")) == 1
    for (key, moved_to) in arrow_moves {
      tab.press(key)
      expect tab.value("Selected cells") == if is_field { "B2" } else { moved_to }
      expect tab.count(css("[role=menu]")) == 0
    }

    if is_field {
      fields += 1
      continue
    }

    others += 1
    tab.press("m")
    expect tab.count(css("[data-cell=B2].metal")) == 1
    tab.press("delete")
    if tab.is_focused(css("#board")) { break }
  }

  expect fields >= 2 and others >= 20
}

const arrow_moves = [
  ("up", "B1"),
  ("left", "A1"),
  ("down", "A2"),
  ("right", "B2"),
  ("shift+up", "B1:B2"),
  ("shift+left", "A1:B2"),
  ("shift+down", "A2:B2"),
  ("shift+right", "B2"),
]

test "away from the grid and its bars, the keys that scroll a page are left to the browser" {
  tab = open_example("Small enough to check")
  for key in ["home", "end", "pageup", "pagedown", "ctrl+up", "alt+right"] {
    tab.press_in("Steepness", key)
    expect tab.value("Selected cells") == "D3"
  }
}

test "a range can be named, unless it's off the sheet" {
  tab = open_page()
  driving.select(tab, "c4:b2")
  expect tab.value("Selected cells") == "B2:C4"
  driving.select(tab, "A99")
  expect tab.value("Selected cells") == "B2:C4"
  expect tab.is_visible("Name a cell or a range within A1:AA19.")
}

fn open_zoomed() -> BrowserTab {
  tab = open_page("/#sheet=27x19_x513")
  tab.resize(700, 500)
  tab.click("Zoom")
  tab.focus(css("#board"))
  tab
}

fn is_in_window(tab: BrowserTab, cell_name: Str) -> Bool {
  box = tab.bounding_box(css("[data-cell={cell_name}]"))
  0.0 <= box.x and box.x + box.width <= 700.0 and 0.0 <= box.y and box.y + box.height <= 500.0
}

test "the far side of a zoomed sheet can be seen with the keyboard alone" {
  tab = open_zoomed()
  expect not is_in_window(tab, "AA11")
  tab.press("end")
  expect tab.value("Selected cells") == "AA11" and is_in_window(tab, "AA11")
}

test "every way to choose a cell by keyboard brings it into view" {
  set_time_limit(120s)
  tab = open_zoomed()
  moves = [
    ("ctrl+end", 1, "AA19"),
    ("home", 1, "A19"),
    ("pageup", 4, "A1"),
    ("right", 24, "Y1"),
    ("down", 18, "Y19"),
    ("left", 23, "B19"),
    ("up", 17, "B2"),
    ("shift+end", 1, "AA2"),
    ("shift+pagedown", 3, "AA17"),
    ("ctrl+home", 1, "A1"),
  ]

  for (key, times, cell_name) in moves {
    for _ in 0..times { tab.press(key) }
    expect is_in_window(tab, cell_name)
  }

  driving.select(tab, "Z18")
  expect is_in_window(tab, "Z18")
}
