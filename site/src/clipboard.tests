import test_tabs { BrowserTab, css }
import ./driving {
  all_numbers, await_settling, choose, click_cell, drag, numbers, open_page, open_row, open_slope,
  press_keys, select, slope_row, third_row,
}

with test_tabs

test "a plate can be copied and pasted elsewhere" {
  tab = open_slope()
  select(tab, "A1:B5")
  tab.press("ctrl+c")
  select(tab, "D1")
  tab.paste(css("#board"), tab.copied() else "")
  await_settling(tab)
  expect third_row(tab) == "60 60.0 60.0 60 40.0 20.0 0"
}

test "a paste that's partly unreadable changes nothing" {
  tab = open_slope()
  select(tab, "B3")
  tab.paste(css("#board"), "5\tfive")
  expect tab.is_visible("Nothing was pasted, since what would go in C3 isn't a voltage.")
  expect third_row(tab) == slope_row
}

test "a paste that runs off the sheet changes nothing" {
  tab = open_row()
  select(tab, "A1:B1")
  tab.press("ctrl+c")
  select(tab, "C1")
  tab.paste(css("#board"), tab.copied() else "")
  expect tab.is_visible("Nothing was pasted, since it runs off the sheet.")
  expect all_numbers(tab) == ["8", "5.00", "2"] and tab.is_disabled("Undo")
}

test "pasting something that has no text, such as a picture, erases nothing" {
  tab = open_slope()
  select(tab, "A1:A5")
  tab.paste(css("#board"), "")
  expect third_row(tab) == slope_row
}

// A test sees only what the page itself has copied, so text that's left to the browser gives none.
test "Ctrl+C leaves highlighted text to the browser, and copies cells otherwise" {
  tab = open_slope()
  select(tab, "B3")
  tab.point_at(css(".sum"), 1.0, 8.0)
  tab.pointer_down()
  tab.point_at(css(".sum"), tab.bounding_box(css(".sum")).width - 1.0, 8.0)
  tab.pointer_up()
  tab.press("ctrl+c")
  expect tab.copied() is none
  drag(tab, (1, 3), (1, 3))
  tab.press("ctrl+c")
  expect tab.copied()?.trim() == "60"

  select(tab, "G3")
  tab.double_click("Voltage to set")
  press_keys(tab, "escape ctrl+c")
  expect tab.copied()?.trim() == "0"
}

test "Ctrl+C copies A1 or Rod's 16.72, whichever was picked last" {
  set_time_limit(120s)
  tab = open_page()
  await_settling(tab)
  click_cell(tab, 1, 1)
  rod = css(".figure", text: "16.72")
  tab.point_at(rod, tab.bounding_box(rod).width - 10.0, 8.0)
  tab.double_click(rod)
  tab.press("ctrl+c")
  expect tab.copied() is none

  click_cell(tab, 1, 1)
  tab.press("ctrl+c")
  click_cell(tab, 3, 3)
  tab.paste(css("#board"), tab.copied() else "")
  expect numbers(tab, "C3") == ["100"] and tab.count(css("[data-cell=C3].typed")) == 1
}

// Ways to choose cells, from B1 of the row 8, blank, 2. A blank cell by itself is copied as quotes.
table Way     | copied: Str {
  click       | "8"
  same_cell   | `""`
  shift_click | "8\t"
  mouse_drag  | "\t2"
  heading     | "8\t\t2"
  tap         | "2"
  finger_drag | "8\t\t2"
  arrow       | "8"
  shift_arrow | "\t2"
  select_all  | "8\t\t2"
  range_field | "2"
  parts_link  | `""`
  strongest   | `""`
  example     | `""`
}

fn choose_by(tab: BrowserTab, way: Way) {
  board = css("#board svg")
  match way {
    :click => click_cell(tab, 1, 1)
    :same_cell => click_cell(tab, 2, 1)
    :shift_click => {
      tab.key_down("shift")
      click_cell(tab, 1, 1)
      tab.key_up("shift")
    }
    :mouse_drag => drag(tab, (2, 1), (3, 1))
    :heading => {
      tab.point_at(board, -0.05, 0.5)
      tab.pointer_down()
      tab.pointer_up()
    }
    :tap | :finger_drag => {
      tab.finger_down(board, 2.5, 0.5)
      if way is :finger_drag { tab.finger_move(board, 0.5, 0.5) }
      tab.finger_up()
    }
    :arrow => tab.press("left")
    :shift_arrow => tab.press("shift+right")
    :select_all => tab.press("ctrl+a")
    :range_field => select(tab, "C1")
    :parts_link => tab.click(css(".comparison .link"))
    :strongest => tab.click("A1 to B1")
    :example => choose(tab, "Examples", "Small enough to check")
  }
}

fn copied_by_page(tab: BrowserTab) -> Text? {
  tab.set_clipboard("nothing")
  tab.press("ctrl+c")
  copied = try tab.copied()
  if copied == "nothing" { none } else { copied.replace("\r\n", "") }
}

fn open_row_at_b1() -> BrowserTab {
  tab = open_page("/#sheet=3x1_8x1_x1_2x1~_41x1_x2")
  await_settling(tab)
  click_cell(tab, 2, 1)
  tab
}

// The title stays on the page whatever is chosen.
fn highlight_title(tab: BrowserTab) {
  tab.point_at(css("h1"), 60.0, 10.0)
  tab.double_click(css("h1"))
}

test "however cells are chosen, Ctrl+C copies them, until some text is highlighted again" {
  set_time_limit(120s)
  (tab, way) = (open_row_at_b1(), each(Way.all))
  highlight_title(tab)
  expect copied_by_page(tab) is none
  choose_by(tab, way)
  expect copied_by_page(tab) == Text(way.copied)
  highlight_title(tab)
  expect copied_by_page(tab) is none
}

test "cells that are chosen on the grid also take over from what's highlighted in a field" {
  (tab, way) = (open_row_at_b1(), each(Way.click, :mouse_drag, :tap, :finger_drag))
  tab.double_click("Selected cells")
  choose_by(tab, way)
  expect copied_by_page(tab) == Text(way.copied)
}
