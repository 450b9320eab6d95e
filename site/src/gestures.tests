import test_tabs { BrowserTab, css }
import ./driving { await_settling, drag, numbers, open_slope, point_at_cell }

with test_tabs

fn open_with_pen(ink: Str) -> BrowserTab {
  tab = open_slope()
  tab.click("Draw")
  tab.click(ink)
  tab
}

test "a quick slanting stroke of metal is one piece, and one step to undo" {
  tab = open_with_pen("Metal")
  expect tab.count(css(".numbers .metal")) == 0
  drag(tab, (3, 2), (5, 4))
  await_settling(tab)
  metal = tab.texts(css(".numbers .metal"))
  expect metal.size == 5 and Set.of(metal).size == 1
  tab.click("Undo")
  expect tab.count(css(".numbers .metal")) == 0 and tab.count(css(".numbers .typed")) == 10
}

test "the pen takes a voltage that was typed but not yet set" {
  tab = open_with_pen("Blank")
  tab.type("Voltage to set", "-5")
  drag(tab, (3, 3), (4, 3))
  expect numbers(tab, "C3 D3 G3") == ["−5", "−5", "0"]
}

test "two strokes are two steps, and the pen doesn't draw between them" {
  tab = open_with_pen("Insulator")
  drag(tab, (2, 1), (2, 2))
  drag(tab, (5, 5), (5, 3))
  expect tab.count(css(".fills .insulator")) == 5
  tab.click("Undo")
  expect tab.count(css(".fills .insulator")) == 2
}

test "after Undo in the middle of a stroke, the rest of it is a step of its own" {
  tab = open_with_pen("Metal")
  point_at_cell(tab, 2, 2)
  tab.pointer_down()
  point_at_cell(tab, 4, 2)
  tab.press("ctrl+z")
  point_at_cell(tab, 5, 2)
  tab.pointer_up()
  expect tab.count(css(".numbers .metal")) == 2
  tab.click("Undo")
  expect tab.count(css(".numbers .metal")) == 0 and tab.count(css(".numbers .typed")) == 10
}

test "the pen doesn't draw from the headings, or from beyond the sheet's edge" {
  tab = open_with_pen("Metal")
  drag(tab, (0, 2), (0, 2))
  expect numbers(tab, "A2") == ["60"]
  point_at_cell(tab, 7, 1)
  tab.pointer_down()
  point_at_cell(tab, 8, 1)
  point_at_cell(tab, 8, 5)
  tab.pointer_up()
  expect tab.count(css(".numbers .metal")) == 1 and numbers(tab, "G5") == ["0"]
}
