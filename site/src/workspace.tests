import test_tabs { css, open_tab, role }
import ./driving {
  all_numbers, await_settling, choose, copied_link, earlier_sheets, linked_code, numbers,
  open_example, open_page, open_row, open_slope, row_link, set, slope_row, third_row,
}

with test_tabs

test "a sheet is still there after a reload" {
  tab = open_slope()
  tab.reload()
  await_settling(tab)
  expect third_row(tab) == slope_row
}

test "a new sheet is blank, and the selection comes onto it" {
  tab = open_page()
  choose(tab, "New", "9 × 7 cells")
  expect all_numbers(tab) == List.filled(63, "?")
  expect tab.value("Selected cells") == "G7"
}

test "a copied link opens the same sheet in another browser" {
  tab = open_slope()
  friend = open_tab("/#sheet={linked_code(tab)}", browser: "friend")
  await_settling(friend)
  expect third_row(friend) == slope_row
}

test "just looking at a link leaves one's own sheet saved" {
  tab = open_slope()
  tab.visit(row_link)
  await_settling(tab)
  expect all_numbers(tab) == ["8", "5.00", "2"]
  tab.visit("/")
  await_settling(tab)
  expect third_row(tab) == slope_row
}

test "a change to a link's sheet outlasts a reload" {
  tab = open_page(row_link)
  set(tab, "C1", "4")
  tab.reload()
  expect numbers(tab, "A1 C1") == ["8", "4"]
}

test "after a change to a link's sheet, Undo leads back to one's own" {
  tab = open_slope()
  tab.visit(row_link)
  set(tab, "C1", "4")
  for _ in 0..2 { tab.click("Undo") }
  await_settling(tab)
  expect third_row(tab) == slope_row and tab.is_disabled("Undo")
}

test "a link says that one's own sheet is kept just if there is one, and it's different" {
  set_time_limit(120s)
  notice = "This sheet came from a link. If you change it, your own is kept under Earlier."
  tab = open_row()
  expect not tab.is_visible(notice)
  set(tab, "C1", "4")
  tab.visit("/#sheet=3x1_8x1_x1_4x1")
  expect not tab.is_visible(notice)
  tab.visit("/#sheet=3x1_7x1_x1_1x1")
  expect tab.is_visible(notice)
  choose(tab, "Examples", "Two plates")
  expect earlier_sheets(tab) == ["Sheet 1, 3 × 1 cells"]
  choose(tab, "Earlier", "Sheet 1, 3 × 1 cells")
  await_settling(tab)
  expect all_numbers(tab) == ["8", "6.00", "4"]
}

test "a damaged link or save gives the first example" {
  tab = open_page()
  tab.store(:local, "sheet", "\"3x3_oops\"")
  tab.visit("/?sheet=3x1_8x1")
  expect tab.is_visible("This link is damaged, so its sheet can't be opened.")
  expect tab.is_visible("A rod and a hill")
}

test "two tabs take turns at one sheet, and neither undoes the other's work" {
  first = open_slope()
  second = open_page()
  set(second, "D3", "7")
  expect first.is_disabled("Undo")
  set(first, "E3", "9")
  expect numbers(first, "D3 E3") == ["7", "9"] and numbers(second, "D3 E3") == ["7", "9"]
}

test "a tab that shows a link keeps it while another tab saves" {
  own = open_slope()
  visitor = open_page(row_link)
  set(own, "D3", "7")
  await_settling(visitor)
  expect all_numbers(visitor) == ["8", "5.00", "2"]
}

test "Start over, Sweep once and Settle leave what was typed alone, by button or by key" {
  by_key = each(false, true)
  tab = open_page("/?sheet=6x1_-1.5x1_x1_Mx1_9x1_Ix1_x1")
  await_settling(tab)
  steps = [
    ("Start over", "r", "−1.5 0.00 0.00 9  ?"),
    ("Sweep once", "n", "−1.5 −0.75 4.50 9  ?"),
    ("Settle", "s", "−1.5 2.00 5.50 9  ?"),
  ]

  for (button, key, expected) in steps {
    if by_key { tab.press_in(css("#board"), key) } else { tab.click(button) }
    if key == "s" { await_settling(tab) }
    expect all_numbers(tab).join(" ") == expected and tab.is_disabled("Undo")
    expect linked_code(tab) == "6x1_-1.5x1_x1_Mx1_9x1_Ix1_x1"
  }
}

type Displacer = example | new_sheet | changed_link | other_tab

test "one's own sheet outlasts opening something else, and then a reload" {
  tab = open_slope()
  match each(Displacer.all) {
    :example => choose(tab, "Examples", "Small enough to check")
    :new_sheet => choose(tab, "New", "9 × 7 cells")
    :changed_link => {
      tab.visit(row_link)
      set(tab, "C1", "4")
    }
    :other_tab => choose(open_page(), "New", "9 × 7 cells")
  }

  tab.reload()
  choose(tab, "Earlier", "Sheet 1, 7 × 5 cells")
  await_settling(tab)
  expect third_row(tab) == slope_row
}

test "Earlier lists each sheet that was made just once, newest first, and no examples" {
  tab = open_example("Small enough to check")
  choose(tab, "New", "17 × 13 cells")
  choose(tab, "New", "9 × 7 cells")
  expect not tab.is_visible(role(:button, "Earlier"))
  set(tab, "A1", "5")
  choose(tab, "Examples", "Small enough to check")
  set(tab, "A1", "6")
  for _ in 0..2 {
    choose(tab, "Earlier", "Sheet 1, 9 × 7 cells")
    choose(tab, "Earlier", "Sheet 2, 7 × 5 cells")
  }

  expect earlier_sheets(tab) == ["Sheet 2, 7 × 5 cells", "Sheet 1, 9 × 7 cells"]
}

test "a sheet that there was no room to keep is kept once there is" {
  tab = open_slope()
  tab.set_storage_full(true)
  choose(tab, "New", "9 × 7 cells")
  set(tab, "A1", "5")
  expect tab.is_visible("Your changes couldn't be saved on this device.")
  tab.set_storage_full(false)
  set(tab, "B1", "6")
  tab.reload()
  expect numbers(tab, "A1 B1") == ["5", "6"]
  choose(tab, "Earlier", "Sheet 1, 7 × 5 cells")
  await_settling(tab)
  expect third_row(tab) == slope_row
}

test "a link to a sheet of pasted readings is short enough for a host to answer" {
  set_time_limit(120s)
  readings = List.filled_by(41 * 29, at => "_-{100 + at}.25x1").join("")
  tab = open_page("/?sheet=41x29{readings}")

  // Common hosts refuse a request whose address is over 8 KB.
  expect copied_link(tab).cut('#').0.size < 8000
}

test "a link that's pasted into an open tab shows its sheet, and Back shows one's own" {
  tab = open_slope()
  tab.visit("/")
  tab.visit(row_link)
  expect numbers(tab, "A1 C1") == ["8", "2"] and tab.is_disabled("Undo")
  tab.visit("/#sheet=3x1_7x3")
  expect numbers(tab, "A1 C1") == ["7", "7"]
  for _ in 0..2 { tab.back() }
  await_settling(tab)
  expect third_row(tab) == slope_row and not tab.is_visible(role(:button, "Earlier"))
}

test "a link's names go with its cells through an edit, Undo, a reload and Earlier" {
  tab = open_page("/#sheet=3x1_8x1_x1_2x1~42_41x1_x1_42x1")
  set(tab, "A1", "M")
  set(tab, "C1", " ")
  expect linked_code(tab) == "3x1_Mx1_x2~_41x1_x2"
  tab.click("Undo")
  tab.reload()
  choose(tab, "New", "9 × 7 cells")
  choose(tab, "Earlier", "Sheet 1, 3 × 1 cells")
  expect linked_code(tab) == "3x1_Mx1_x1_2x1~42_41x1_x1_42x1"
}
