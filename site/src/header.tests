import test_tabs
import ./driving { all_numbers, choose, open_page, open_spike, set }

with test_tabs

test "a new sheet is blank, and the selection comes onto it" {
  tab = open_page()
  choose(tab, "New", "9 × 7 cells")
  expect all_numbers(tab) == List.filled(63, "?")
  expect tab.value("Selected cells") == "G7"
}

test "the header is still one row on a laptop, even with Earlier" {
  tab = open_spike()
  set(tab, "A2", "5")
  choose(tab, "New", "9 × 7 cells")
  for width in [1280, 1381, 1440] {
    tab.resize(width, 800)
    earlier = tab.bounding_box("Earlier")
    expect tab.bounding_box("Decimals").y < earlier.y + earlier.height
  }
}
