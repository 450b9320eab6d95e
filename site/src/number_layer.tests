import test_tabs { BrowserTab, css }
import ./driving { all_numbers, await_settling, choose_decimals, open_example, open_page, select }

with test_tabs

test "a sealed room is marked as undetermined" {
  tab = open_example("A gap and a sealed room")
  expect tab.texts(css(".numbers .undetermined")) == List.filled(20, "?")
  tab.click("Numbers")
  expect all_numbers(tab) == List.filled(20, "?")
}

test "no number on the page is rounded past the typed voltages" {
  tab = open_page("/?sheet=3x1_120.5x1_x1_120.9x1")
  await_settling(tab)
  select(tab, "B1")
  expect all_numbers(tab) == ["120.5", "120.7", "120.9"]
  expect tab.texts(css(".value, .sum, .total"))
    == ["120.70 V", "(120.5 + 120.9) ÷ 2 = 120.70", "120.70 V"]

  tab.visit("/?sheet=3x1_12.25x1_x1_Mx1")
  select(tab, "C1")
  expect all_numbers(tab) == ["12.25", "12.25", "12.25"]
  expect tab.texts(css(".value, .sum, .total")) == ["12.250 V", "12.250 ÷ 1 = 12.250", "12.250 V"]
}

test "each number has a clearing that holds all its digits, and is inside its cell" {
  set_time_limit(120s)
  tab = open_page(
    "/#sheet=4x2_{each("100", "-9999.99", "0.01", "10000", "-99", "999")}x1_x4_Mx1_x1_0x1"
  )
  await_settling(tab)
  for choice in ["Auto", "0", "1", "2"] {
    choose_decimals(tab, choice)
    expect_clearings(tab)
  }
}

fn expect_clearings(tab: BrowserTab) {
  sheet = tab.bounding_box(css(".fills"))
  scale = sheet.width / (4.0 * text_scale)
  path = tab.attribute(css("#clearings path"), "d") else panic("the path has no data")
  holes = path.split('M').list()[2..]
  numbers = tab.bounding_boxes(css(".numbers text"))
  expect holes.size == 8
  for at, hole in holes {
    [x, y, width, height, ..] = hole
        .replace("h", " ")
        .replace("v", " ")
        .words()
        .list()
        .filter_map(word => word.to_float())
      else panic("a hole is a rectangle")
    (left, top, number) = (sheet.x + x * scale, sheet.y + y * scale, numbers[at])
    expect width <= text_scale and height <= text_scale
    expect left <= number.x and number.x + number.width <= left + width * scale

    // A line of text has some room above and below its digits.
    expect top <= number.y + number.height * 0.15
    expect number.y + number.height * 0.85 <= top + height * scale
  }
}

fn heights_of(tab: BrowserTab, selector: Str) -> List<F64> {
  tab.bounding_boxes(css(selector)).map(box => box.height)
}

test "at no decimals the first example's numbers are a third taller, and typed ones aren't" {
  set_time_limit(120s)
  tab = open_page()
  await_settling(tab)
  tab.resize(1440, 900)
  expect tab.count(css(".numbers text:not([font-size='14'])")) == 0
  (open, typed) = (heights_of(tab, ".numbers .open"), heights_of(tab, ".numbers .typed"))
  choose_decimals(tab, "0")
  for at, height in heights_of(tab, ".numbers .open") { expect height >= open[at] * 4.0 / 3.0 }
  expect heights_of(tab, ".numbers .typed") == typed
}
