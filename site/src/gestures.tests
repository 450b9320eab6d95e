import test_tabs { BrowserTab, css }
import ./driving {
  all_numbers, await_settling, click_cell, drag, numbers, open_page, open_row, open_slope,
  point_at_cell,
}

with test_tabs

fn open_with_pen(ink: Str) -> BrowserTab {
  tab = open_slope()
  tab.click("Draw")
  tab.click(ink)
  tab
}

test "a quick slanting stroke of metal is one piece, and one step to undo" {
  tab = open_with_pen("Metal")
  expect tab.count(css(".numbers .metal")) == 0
  drag(tab, (3, 2), (5, 4))
  await_settling(tab)
  metal = tab.texts(css(".numbers .metal"))
  expect metal.size == 5 and Set.of(metal).size == 1
  tab.click("Undo")
  expect tab.count(css(".numbers .metal")) == 0 and tab.count(css(".numbers .typed")) == 10
}

test "the pen takes a voltage that was typed but not yet set" {
  tab = open_with_pen("Blank")
  tab.type("Voltage to set", "-5")
  drag(tab, (3, 3), (4, 3))
  expect numbers(tab, "C3 D3 G3") == ["−5", "−5", "0"]
}

test "choosing Draw sets a half-typed voltage in its cell, and then M is for the pen" {
  tab = open_row()
  click_cell(tab, 2, 1)
  tab.press("7")
  tab.click("Draw")
  expect tab.texts(css("[data-cell=B1].typed")) == ["7"]
  expect tab.value("Voltage to set") == "0" and tab.is_disabled("Name")
  tab.press("m")
  expect tab.value("Voltage to set") == "M" and tab.count(css(".numbers .metal")) == 0
  click_cell(tab, 3, 1)
  await_settling(tab)
  expect tab.texts(css("[data-cell=C1].metal")) == ["7.00"]
}

test "two strokes are two steps, and the pen doesn't draw between them" {
  tab = open_with_pen("Insulator")
  drag(tab, (2, 1), (2, 2))
  drag(tab, (5, 5), (5, 3))
  expect tab.count(css(".fills .insulator")) == 5
  tab.click("Undo")
  expect tab.count(css(".fills .insulator")) == 2
}

test "after Undo in the middle of a stroke, the rest of it is a step of its own" {
  tab = open_with_pen("Metal")
  point_at_cell(tab, 2, 2)
  tab.pointer_down()
  point_at_cell(tab, 4, 2)
  tab.press("ctrl+z")
  point_at_cell(tab, 5, 2)
  tab.pointer_up()
  expect tab.count(css(".numbers .metal")) == 2
  tab.click("Undo")
  expect tab.count(css(".numbers .metal")) == 0 and tab.count(css(".numbers .typed")) == 10
}

test "the pen doesn't draw from the headings, or from beyond the sheet's edge" {
  tab = open_with_pen("Metal")
  drag(tab, (0, 2), (0, 2))
  expect numbers(tab, "A2") == ["60"]
  point_at_cell(tab, 7, 1)
  tab.pointer_down()
  point_at_cell(tab, 8, 1)
  point_at_cell(tab, 8, 5)
  tab.pointer_up()
  expect tab.count(css(".numbers .metal")) == 1 and numbers(tab, "G5") == ["0"]
}

// These run from the headings to one cell beyond the far edges.
type Column = Int where 0 <= it <= 8
type Line = Int where 0 <= it <= 6

fn is_in_box(cell: (Int, Int), a: (Int, Int), b: (Int, Int)) -> Bool {
  min(a.0, b.0) <= cell.0 <= max(a.0, b.0) and min(a.1, b.1) <= cell.1 <= max(a.1, b.1)
}

test "a stroke draws the cells that the pen is on, and none that it didn't pass" (
  middle: (Column, Line),
  end: (Column, Line),
) {
  set_time_limit(120s)
  tab = open_page("/#sheet=7x5_x35")
  tab.click("Draw")
  start = (4, 3)
  point_at_cell(tab, start.0, start.1)
  tab.pointer_down()
  for (column, line) in [middle, end] { point_at_cell(tab, column, line) }
  tab.pointer_up()

  // The pen begins with 0 V.
  for at, label in all_numbers(tab) {
    cell = (at % 7 + 1, at / 7 + 1)
    if [start, middle, end].has(cell) { expect label == "0" }
    if label == "0" {
      expect is_in_box(cell, start, middle) or is_in_box(cell, middle, end)
    }
  }
}
