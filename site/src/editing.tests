import test_tabs { css, role, wait }
import ./driving {
  all_numbers, await_settling, choose, drag, numbers, open_page, open_row, open_slope, press_keys,
  progress, select, set, slope_row, third_row,
}

with test_tabs

test "typed plates give an even slope between them" { expect third_row(open_slope()) == slope_row }

test "typing on the grid sets the selected range, and isn't rounded" {
  tab = open_slope()
  select(tab, "D1:D5")
  press_keys(tab, "- 1 . 2 5 enter")
  await_settling(tab)
  expect third_row(tab) == "60 39.58 19.17 −1.25 −0.83 −0.42 0"
  expect tab.is_focused(css("#board")) and tab.value("Voltage to set") == "-1.25"
}

test "a slab of metal has one voltage, and steepens the rest" {
  tab = open_slope()
  select(tab, "C1:E5")
  tab.click("Metal")
  await_settling(tab)
  expect third_row(tab) == "60 45.0 30.0 30.0 30.0 15.0 0"
}

test "two walls leave the cells between them undetermined, until one has a gap" {
  tab = open_slope()
  select(tab, "C1:C5")
  tab.click("Insulator")
  select(tab, "E1:E5")
  tab.press("i")
  await_settling(tab)
  expect numbers(tab, "B3 D3 F3") == ["60.0", "?", "0.0"]
  select(tab, "C5")
  tab.press("backspace")
  await_settling(tab)
  expect numbers(tab, "B3 D3 F3") == ["60.0", "60.0", "0.0"]
}

test "with no voltage at all, everything is undetermined" {
  tab = open_slope()
  press_keys(tab, "ctrl+a delete")
  expect third_row(tab) == "? ? ? ? ? ? ?" and progress(tab) == "No voltage is typed yet"
}

test "an entry that isn't a voltage stays to be mended, and Escape drops it" {
  tab = open_slope()
  set(tab, "A3", "12x")
  expect tab.texts(css(".problem")) == [advice] and tab.value("Voltage to set") == "12x"
  tab.press("escape")
  expect tab.count(css(".problem")) == 0 and tab.value("Voltage to set") == "60"
  expect third_row(tab) == slope_row
}

test "a click on another cell sets a half-typed entry where it was begun" {
  tab = open_slope()
  drag(tab, (2, 3), (2, 3))
  tab.press("7")
  drag(tab, (5, 3), (5, 3))
  expect numbers(tab, "B3") == ["7"] and tab.value("Voltage to set") == ""
  expect tab.count(css(".numbers .typed")) == 11
}

test "a bad entry that's left behind is dropped, with a word of why" {
  tab = open_slope()
  tab.type("Voltage to set", "20000")
  select(tab, "B2")
  expect tab.is_visible("“20000” wasn't set. {advice}") and third_row(tab) == slope_row
}

test "Enter on a mixed range changes nothing unless something was typed" {
  tab = open_slope()
  select(tab, "A3:G3")
  expect tab.value("Voltage to set") == ""
  tab.press_in("Voltage to set", "enter")
  expect third_row(tab) == slope_row
}

test "Undo takes back an edit or an example, and an edit that's made twice is one step" {
  tab = open_slope()
  select(tab, "C1:E5")
  for _ in 0..2 { tab.click("Metal") }
  choose(tab, "Examples", "Two plates")
  tab.click("Undo")
  expect tab.count(css(".numbers .metal")) == 15
  tab.press("ctrl+z")
  await_settling(tab)
  expect third_row(tab) == slope_row
  tab.click("Redo")
  expect tab.count(css(".numbers .metal")) == 15
}

test "an edit waits for a sweep when settling after edits is off" {
  tab = open_slope()
  tab.click("Settle after edits")
  set(tab, "A1:A5", "100")
  wait(10s)
  expect third_row(tab) == "100 50.0 40.0 30.0 20.0 10.0 0"
  tab.press("n")
  expect third_row(tab) == "100 60.0 40.0 30.0 20.0 10.0 0"
}

test "a plate can be copied and pasted elsewhere" {
  tab = open_slope()
  select(tab, "A1:B5")
  tab.press("ctrl+c")
  select(tab, "D1")
  tab.paste(css("#board"), tab.copied() else "")
  await_settling(tab)
  expect third_row(tab) == "60 60.0 60.0 60 40.0 20.0 0"
}

test "a paste that's partly unreadable changes nothing" {
  tab = open_slope()
  select(tab, "B3")
  tab.paste(css("#board"), "5\tfive")
  expect tab.is_visible("Nothing was pasted, since what would go in C3 isn't a voltage.")
  expect third_row(tab) == slope_row
}

test "a paste that runs off the sheet changes nothing" {
  tab = open_row()
  select(tab, "A1:B1")
  tab.press("ctrl+c")
  select(tab, "C1")
  tab.paste(css("#board"), tab.copied() else "")
  expect tab.is_visible("Nothing was pasted, since it runs off the sheet.")
  expect all_numbers(tab) == ["8", "5.00", "2"] and tab.is_disabled("Undo")
}

test "pasting something that has no text, such as a picture, erases nothing" {
  tab = open_slope()
  select(tab, "A1:A5")
  tab.paste(css("#board"), "")
  expect third_row(tab) == slope_row
}

test "a paste changes nothing while a menu is open" {
  tab = open_page("/?sheet=3x1_8x1_x1_2x1")
  select(tab, "C1")
  tab.click("New")
  tab.paste(role(:menu), "5")
  expect numbers(tab, "C1") == ["2"] and tab.is_disabled("Undo")
  tab.press("escape")
  tab.paste("New", "5")
  await_settling(tab)
  expect numbers(tab, "B1 C1") == ["6.50", "5"]
}

test "Ctrl+C leaves highlighted text to the browser, and copies cells otherwise" {
  tab = open_slope()
  select(tab, "B3")
  tab.point_at(css(".sum"), 1.0, 8.0)
  tab.pointer_down()
  tab.point_at(css(".sum"), tab.bounding_box(css(".sum")).width - 1.0, 8.0)
  tab.pointer_up()
  tab.press("ctrl+c")

  // A test sees only what the page itself has copied.
  expect tab.copied() is none
  drag(tab, (1, 3), (1, 3))
  tab.press("ctrl+c")
  expect tab.copied()?.trim() == "60"

  select(tab, "G3")
  tab.double_click("Voltage to set")
  press_keys(tab, "escape ctrl+c")
  expect tab.copied()?.trim() == "0"
}
