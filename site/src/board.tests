import test_tabs { BrowserTab, css }
import ./driving { open_page, open_spike }

with test_tabs

fn position_of(tab: BrowserTab, selector: Str) -> List<Text> {
  ["x", "y"].map(name => tab.attribute(css(selector), name) else "")
}

test "a cell's square and its number are drawn in its own column and row" {
  tab = open_page("/?sheet=3x2_5x1_x4_Mx1")
  expect position_of(tab, ".fills .metal") == ["2", "1"]
  expect position_of(tab, "[data-cell=C2].metal") == ["100", "60"]
  expect tab.texts(css(".headings text")) == ["A", "B", "C", "1", "2"]
}

test "contours and the spark keep clear of the numbers just while those are shown" {
  tab = open_spike()
  expect tab.count(css(".keeps-clear .contours, .keeps-clear .spark")) == 2
  tab.click("Numbers")
  expect tab.count(css(".keeps-clear")) == 0 and tab.count(css(".contours, .spark")) == 2
}
