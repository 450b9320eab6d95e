import test_tabs { role }
import ./driving {
  await_settling, choose, earlier_sheets, linked_code, name_cells, numbers, open_example, open_page,
  open_slope, row_link, set, slope_row, third_row,
}

with test_tabs

test "a sheet is still there after a reload" {
  tab = open_slope()
  tab.reload()
  await_settling(tab)
  expect third_row(tab) == slope_row
}

type Displacer = example | new_sheet | changed_link | other_tab

test "one's own sheet outlasts opening something else, and then a reload" {
  tab = open_slope()
  match each(Displacer.all) {
    :example => choose(tab, "Examples", "Small enough to check")
    :new_sheet => choose(tab, "New", "9 × 7 cells")
    :changed_link => {
      tab.visit(row_link)
      set(tab, "C1", "4")
    }
    :other_tab => choose(open_page(), "New", "9 × 7 cells")
  }

  tab.reload()
  choose(tab, "Earlier", "Sheet 1, 7 × 5 cells")
  await_settling(tab)
  expect third_row(tab) == slope_row
}

test "Earlier lists each sheet that was made just once, newest first, and no examples" {
  tab = open_example("Small enough to check")
  choose(tab, "New", "17 × 13 cells")
  choose(tab, "New", "9 × 7 cells")
  expect not tab.is_visible(role(:button, "Earlier"))
  set(tab, "A1", "5")
  choose(tab, "Examples", "Small enough to check")
  set(tab, "A1", "6")
  for _ in 0..2 {
    choose(tab, "Earlier", "Sheet 1, 9 × 7 cells")
    choose(tab, "Earlier", "Sheet 2, 7 × 5 cells")
  }

  expect earlier_sheets(tab) == ["Sheet 2, 7 × 5 cells", "Sheet 1, 9 × 7 cells"]
}

test "a sheet that there was no room to keep is kept once there is" {
  tab = open_slope()
  tab.set_storage_full(true)
  choose(tab, "New", "9 × 7 cells")
  set(tab, "A1", "5")
  expect tab.is_visible("Your changes couldn't be saved on this device.")
  tab.set_storage_full(false)
  set(tab, "B1", "6")
  tab.reload()
  expect numbers(tab, "A1 B1") == ["5", "6"]
  choose(tab, "Earlier", "Sheet 1, 7 × 5 cells")
  await_settling(tab)
  expect third_row(tab) == slope_row
}

test "an example is kept once its names are changed, or even all removed" {
  tab = open_example("Small enough to check")
  name_cells(tab, "A1:G5", each("All", " "))
  changed = linked_code(tab)
  tab.reload()
  choose(tab, "New", "9 × 7 cells")
  choose(tab, "Earlier", "Sheet 1, 7 × 5 cells")
  expect linked_code(tab) == changed
}
