import test_tabs { BrowserTab, css }
import ./driving { await_settling, open_page, open_slope, set }

with test_tabs

// The colors of the first row's blank cells.
fn air_colors(tab: BrowserTab) -> List<Text> {
  [2, 3, 4, 5, 6].map(at => tab.attribute(css(".fills rect:nth-of-type({at})"), "fill") else "")
}

test "an even slope has a color for each voltage, and one steepness" {
  tab = open_slope()
  set(tab, "A1:A5", "-60")
  await_settling(tab)
  expect tab.texts(css(".ramp span")) == ["−60 V", "0 V"]

  // These are a sixth, a half and five sixths of the way along the ramp.
  colors = air_colors(tab)
  expect [colors[0], colors[2], colors[4]] == ["rgb(23 45 99)", "rgb(66 30 92)", "rgb(151 52 64)"]
  tab.click("Steepness")
  expect air_colors(tab) == List.filled(5, "rgb(200 84 20)")
}

test "the key gives the contours' spacing, which is finer without the numbers" {
  tab = open_slope()
  set(tab, "A1:A5", "100")
  expect tab.is_visible("Contours are 10 V apart. Arrows point downhill.")
  tab.click("Numbers")
  expect tab.is_visible("Contours are 5 V apart. Arrows point downhill.")
}

test "the spacing goes by the rows just while the numbers show between plain plates" {
  set_time_limit(120s)
  tab = open_page("/#sheet=17x13_100x17_x187_0x17")
  await_settling(tab)
  expect tab.is_visible("Contours are 8.333 V apart. Arrows point downhill.")
  tab.click("Numbers")
  expect tab.is_visible("Contours are 5 V apart. Arrows point downhill.")
  tab.click("Numbers")
  set(tab, "I12", "0")
  expect tab.is_visible("Contours are 10 V apart. Arrows point downhill.")
}
