import test_tabs { open_tab, role }
import ./driving {
  all_numbers, await_settling, choose, copied_link, earlier_sheets, linked_code, numbers, open_page,
  open_row, open_slope, row_link, set, slope_row, third_row,
}
import ./names { unnamed }
import ./pictures { Doodle }

with test_tabs

test "a copied link opens the same sheet in another browser" {
  tab = open_slope()
  friend = open_tab("/#sheet={linked_code(tab)}", browser: "friend")
  await_settling(friend)
  expect third_row(friend) == slope_row
}

test "a link asks its host for just the page, and opens its sheet all the same" (doodle: Doodle) {
  set_time_limit(120s)
  named = unnamed(doodle.sheet())
  tab = open_page("/?sheet={code_for(named)}")
  (_, after_scheme) = copied_link(tab).cut_text("://")
  address = "/{(after_scheme else "").cut('/').1 else ""}"
  expect address.cut('#').0 == "/"
  friend = open_tab(address, browser: "friend")
  expect read_code(linked_code(friend)) == named
}

test "a link to a sheet of pasted readings is short enough for a host to answer" {
  set_time_limit(120s)
  readings = List.filled_by(41 * 29, at => "_-{100 + at}.25x1").join("")
  tab = open_page("/?sheet=41x29{readings}")

  // Common hosts refuse a request whose address is over 8 KB.
  expect copied_link(tab).cut('#').0.size < 8000
}

test "just looking at a link leaves one's own sheet saved" {
  tab = open_slope()
  tab.visit(row_link)
  await_settling(tab)
  expect all_numbers(tab) == ["8", "5.00", "2"]
  tab.visit("/")
  await_settling(tab)
  expect third_row(tab) == slope_row
}

test "a change to a link's sheet outlasts a reload" {
  tab = open_page(row_link)
  set(tab, "C1", "4")
  tab.reload()
  expect numbers(tab, "A1 C1") == ["8", "4"]
}

test "after a change to a link's sheet, Undo leads back to one's own" {
  tab = open_slope()
  tab.visit(row_link)
  set(tab, "C1", "4")
  for _ in 0..2 { tab.click("Undo") }
  await_settling(tab)
  expect third_row(tab) == slope_row and tab.is_disabled("Undo")
}

test "a link says that one's own sheet is kept just if there is one, and it's different" {
  set_time_limit(120s)
  notice = "This sheet came from a link. If you change it, your own is kept under Earlier."
  tab = open_row()
  expect not tab.is_visible(notice)
  set(tab, "C1", "4")
  tab.visit("/#sheet=3x1_8x1_x1_4x1")
  expect not tab.is_visible(notice)
  tab.visit("/#sheet=3x1_7x1_x1_1x1")
  expect tab.is_visible(notice)
  choose(tab, "Examples", "Two plates")
  expect earlier_sheets(tab) == ["Sheet 1, 3 × 1 cells"]
  choose(tab, "Earlier", "Sheet 1, 3 × 1 cells")
  await_settling(tab)
  expect all_numbers(tab) == ["8", "6.00", "4"]
}

test "a damaged link or save gives the first example" {
  tab = open_page()
  tab.store(:local, "sheet", "\"3x3_oops\"")
  tab.visit("/?sheet=3x1_8x1")
  expect tab.is_visible("This link is damaged, so its sheet can't be opened.")
  expect tab.is_visible("A rod and a hill")
}

test "a link that's pasted into an open tab shows its sheet, and Back shows one's own" {
  tab = open_slope()
  tab.visit("/")
  tab.visit(row_link)
  expect numbers(tab, "A1 C1") == ["8", "2"] and tab.is_disabled("Undo")
  tab.visit("/#sheet=3x1_7x3")
  expect numbers(tab, "A1 C1") == ["7", "7"]
  for _ in 0..2 { tab.back() }
  await_settling(tab)
  expect third_row(tab) == slope_row and not tab.is_visible(role(:button, "Earlier"))
}
