import test_tabs { BrowserTab, css }
import ./driving { await_settling, open_page, select }

with test_tabs

fn position_of(tab: BrowserTab, selector: Str) -> List<Text> {
  ["x", "y"].map(name => tab.attribute(css(selector), name) else "")
}

test "a cell's square and its number are drawn in its own column and row" {
  tab = open_page("/?sheet=3x2_5x1_x4_Mx1")
  expect position_of(tab, ".fills .metal") == ["2", "1"]
  expect position_of(tab, "[data-cell=C2].metal") == ["100", "60"]
  expect tab.texts(css(".headings text")) == ["A", "B", "C", "1", "2"]
}

test "no number on the page is rounded past the typed voltages" {
  tab = open_page("/?sheet=3x1_120.5x1_x1_120.9x1")
  await_settling(tab)
  select(tab, "B1")
  expect tab.texts(css(".numbers text")) == ["120.5", "120.7", "120.9"]
  expect tab.texts(css(".value, .sum, .total"))
    == ["120.70 V", "(120.5 + 120.9) ÷ 2 = 120.70", "120.70 V"]

  tab.visit("/?sheet=3x1_12.25x1_x1_Mx1")
  select(tab, "C1")
  expect tab.texts(css(".numbers text")) == ["12.25", "12.25", "12.25"]
  expect tab.texts(css(".value, .sum, .total")) == ["12.250 V", "12.250 ÷ 1 = 12.250", "12.250 V"]
}
