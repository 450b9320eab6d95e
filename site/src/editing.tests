import test_tabs { css }
import ./driving {
  await_settling, drag, numbers, open_slope, press_keys, progress, select, set, slope_row,
  third_row,
}

with test_tabs

test "typed plates give an even slope between them" { expect third_row(open_slope()) == slope_row }

test "typing on the grid sets the selected range, and isn't rounded" {
  tab = open_slope()
  select(tab, "D1:D5")
  press_keys(tab, "- 1 . 2 5 enter")
  await_settling(tab)
  expect third_row(tab) == "60 39.58 19.17 −1.25 −0.83 −0.42 0"
  expect tab.is_focused(css("#board")) and tab.value("Voltage to set") == "-1.25"
}

test "a slab of metal has one voltage, and steepens the rest" {
  tab = open_slope()
  select(tab, "C1:E5")
  tab.click("Metal")
  await_settling(tab)
  expect third_row(tab) == "60 45.0 30.0 30.0 30.0 15.0 0"
}

test "two walls leave the cells between them undetermined, until one has a gap" {
  tab = open_slope()
  select(tab, "C1:C5")
  tab.click("Insulator")
  select(tab, "E1:E5")
  tab.press("i")
  await_settling(tab)
  expect numbers(tab, "B3 D3 F3") == ["60.0", "?", "0.0"]
  select(tab, "C5")
  tab.press("backspace")
  await_settling(tab)
  expect numbers(tab, "B3 D3 F3") == ["60.0", "60.0", "0.0"]
}

test "with no voltage at all, everything is undetermined" {
  tab = open_slope()
  press_keys(tab, "ctrl+a delete")
  expect third_row(tab) == "? ? ? ? ? ? ?" and progress(tab) == "No voltage is typed yet"
}

test "an entry that isn't a voltage stays to be mended, and Escape drops it" {
  tab = open_slope()
  set(tab, "A3", "12x")
  expect tab.texts(css(".problem")) == [advice] and tab.value("Voltage to set") == "12x"
  tab.press("escape")
  expect tab.count(css(".problem")) == 0 and tab.value("Voltage to set") == "60"
  expect third_row(tab) == slope_row
}

test "a click on another cell sets a half-typed entry where it was begun" {
  tab = open_slope()
  drag(tab, (2, 3), (2, 3))
  tab.press("7")
  drag(tab, (5, 3), (5, 3))
  expect numbers(tab, "B3") == ["7"] and tab.value("Voltage to set") == ""
  expect tab.count(css(".numbers .typed")) == 11
}

test "a bad entry that's left behind is dropped, with a word of why" {
  tab = open_slope()
  tab.type("Voltage to set", "20000")
  select(tab, "B2")
  expect tab.is_visible("“20000” wasn't set. {advice}") and third_row(tab) == slope_row
}

test "Enter on a mixed range changes nothing unless something was typed" {
  tab = open_slope()
  select(tab, "A3:G3")
  expect tab.value("Voltage to set") == ""
  tab.press_in("Voltage to set", "enter")
  expect third_row(tab) == slope_row
}
