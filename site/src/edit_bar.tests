// These all point at cells, so they run in Chromium, which has an Undo of its own.
import test_tabs { BrowserTab, css }
import ./driving { click_cell, drag, numbers, open_page, press_keys }

with test_tabs

fn cloud_of(tab: BrowserTab) -> List<Text> { Set.of(tab.texts(css(".numbers text"))[..27]).keys() }

test "Ctrl+Z in a field that nothing's typed in leaves the cloud's 500 V alone" {
  set_time_limit(120s)
  tab = open_page()
  drag(tab, (1, 1), (27, 1))
  press_keys(tab, "5 0 0 enter")
  field = each("Name", "Voltage to set")
  tab.click(field)
  tab.press("ctrl+z")
  expect tab.is_focused(field)
  click_cell(tab, 3, 3)
  expect cloud_of(tab) == ["500"]
  if each(false, true) {
    tab.reload()
    expect cloud_of(tab) == ["500"]
  } else {
    tab.press("ctrl+z")
    expect cloud_of(tab) == ["100"]
  }
}

test "Ctrl+Z in the range field doesn't put one cell's first digit in others" {
  set_time_limit(120s)
  tab = open_page()
  click_cell(tab, 4, 5)
  press_keys(tab, "1 0 0 enter")
  drag(tab, (1, 1), (27, 1))
  tab.click("Selected cells")
  tab.press("ctrl+z")
  click_cell(tab, 3, 3)
  expect cloud_of(tab) == ["100"] and numbers(tab, "D5") == ["100"]
}
