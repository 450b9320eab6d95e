import test_tabs { css }
import ./driving {
  all_numbers, await_settling, choose, earlier_sheets, linked_code, numbers, open_page, open_slope,
  row_link, select, set, slope_row, third_row,
}

with test_tabs

test "two tabs take turns at one sheet, and neither undoes the other's work" {
  first = open_slope()
  second = open_page()
  set(second, "D3", "7")
  expect first.is_disabled("Undo")
  set(first, "E3", "9")
  expect numbers(first, "D3 E3") == ["7", "9"] and numbers(second, "D3 E3") == ["7", "9"]
}

test "a hidden tab follows each of another's saves, and then goes on from the last" {
  hidden = open_page(row_link)
  set(hidden, "C1", "4")
  other = open_page()
  hidden.hide()
  for entry in ["5", "6"] {
    set(other, "A1", entry)
    expect numbers(hidden, "A1") == [Text(entry)]
  }

  hidden.show()
  expect hidden.is_disabled("Undo")
  set(hidden, "C1", "1")
  expect numbers(other, "A1 C1") == ["6", "1"] and earlier_sheets(other).is_empty()
}

test "a tab that shows a link keeps it while another tab saves" {
  own = open_slope()
  visitor = open_page(row_link)
  set(own, "D3", "7")
  await_settling(visitor)
  expect all_numbers(visitor) == ["8", "5.00", "2"]
}

test "a link's names go with its cells through an edit, Undo, a reload and Earlier" {
  tab = open_page("/#sheet=3x1_8x1_x1_2x1~42_41x1_x1_42x1")
  set(tab, "A1", "M")
  set(tab, "C1", " ")
  expect linked_code(tab) == "3x1_Mx1_x2~_41x1_x2"
  tab.click("Undo")
  tab.reload()
  choose(tab, "New", "9 × 7 cells")
  choose(tab, "Earlier", "Sheet 1, 3 × 1 cells")
  expect linked_code(tab) == "3x1_Mx1_x1_2x1~42_41x1_x1_42x1"
}

test "Undo takes back an edit or an example, and an edit that's made twice is one step" {
  tab = open_slope()
  select(tab, "C1:E5")
  for _ in 0..2 { tab.click("Metal") }
  choose(tab, "Examples", "Two plates")
  tab.click("Undo")
  expect tab.count(css(".numbers .metal")) == 15
  tab.press("ctrl+z")
  await_settling(tab)
  expect third_row(tab) == slope_row
  tab.click("Redo")
  expect tab.count(css(".numbers .metal")) == 15
}
