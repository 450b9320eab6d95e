import test_tabs { BrowserTab, css }
import ./drawing { Point }
import ./driving { await_settling, choose_decimals, numbers, open_page, open_slope }
import ./names { unnamed }
import ./pictures { sheet_of }
import ./sheet_code { code_for }
import ./volts { Voltage }

with test_tabs

// Each of the lines in a path, as its points.
fn lines_in(tab: BrowserTab, selector: Str) -> List<List<Point>> {
  data = tab.attribute(css(selector), "d") else panic("the path has no data")
  data.replace("Z", "").split('M').list()[1..].map(line => line.split('L').list().map(point_in))
}

fn point_in(text: Str) -> Point {
  [x, y] =
    text.words().list().filter_map(word => word.to_float()) else panic("a point has two numbers")
  Point { x, y }
}

fn contour_positions(tab: BrowserTab) -> List<Text> {
  points = lines_in(tab, ".contours").flat_map(line => line)
  Set.of(points.map(point => point.x.to_fixed(1))).keys().sorted()
}

test "an even slope of 10 V a cell has upright contours, half a cell apart" {
  // The one for 5 V is a hair past 6.0, so it would be on the typed cells.
  expect contour_positions(open_slope())
    == ["1.0", "1.5", "2.0", "2.5", "3.0", "3.5", "4.0", "4.5", "5.0", "5.5"]
}

test "every arrow on it points to the right, and they're all one size" {
  darts = lines_in(open_slope(), ".arrows")
  expect darts.size == 6 * 4
  expect darts.all(
    dart => (dart[0].x - dart[2].x).to_fixed(3) == "0.348" and dart[0].y == dart[2].y
  )
}

// Whether a contour comes within this distance of the middle of row 5, as far along as B5's number.
fn is_contour_before_a5_or_b5(tab: BrowserTab, distance: F64) -> Bool {
  lines_in(tab, ".contours")
    .any(line => line.any(point => point.x < 1.5 and (point.y - 4.5).abs() < distance))
}

test "no scrap of contour stands before the first example's A5 and B5, while they show" {
  set_time_limit(120s)
  tab = open_page()
  await_settling(tab)
  for (choice, distance) in [("Auto", 0.18), ("0", 0.25), ("1", 0.18), ("2", 0.17)] {
    choose_decimals(tab, choice)
    expect not is_contour_before_a5_or_b5(tab, distance)
  }

  tab.click("Numbers")
  expect is_contour_before_a5_or_b5(tab, 0.05)
}

// How far down the sheet each contour is, where all of them are level and run from edge to edge.
fn level_contours(tab: BrowserTab, width: Int) -> List<F64> {
  var lengths = Map<Int, F64>()
  for line in lines_in(tab, ".contours") {
    expect (line[0].y - line[1].y).abs() < 0.002
    hundredths = (line[0].y * 100.0 + 0.25).round().to_int_clamped()
    lengths.get_or_insert(hundredths, 0.0) += (line[0].x - line[1].x).abs()
  }

  expect lengths.all((_, length) => (length - F64(width)).abs() < 0.01)
  lengths.keys().sorted().map(hundredths => F64(hundredths) / 100.0)
}

// The contours have to clear the tallest numbers, and be as many volts apart as the key says.
fn expect_even_contours(tab: BrowserTab, width: Int, volts_a_row: F64, at_least: Int) {
  key = tab.texts(css("[aria-label=Key] .note")).join("")
  spacing = key.words().list()[2].to_float() else panic("the key has no spacing")
  depths = level_contours(tab, width)
  expect depths.size >= at_least
  expect depths.all(depth => (depth - depth.floor() - 0.5).abs() > 0.3)
  for at in 1..depths.size {
    expect (depths[at] - depths[at - 1] - spacing / volts_a_row).abs() < 0.015
  }
}

test "plates that are 10 V a row apart have contours, at each choice of decimals" {
  set_time_limit(120s)
  (code, width, cells, expected) = each(
    ("17x13_120x17_x187_0x17", 17, "A2 A12", "110.0 10.0"),
    ("27x19_90x27_x459_-90x27", 27, "A2 A18", "80.0 −80.0"),
  )
  tab = open_page("/#sheet={code}")
  await_settling(tab)
  for choice in ["Auto", "0", "2", "1"] {
    choose_decimals(tab, choice)
    expect_even_contours(tab, width, 10.0, 5)
  }

  expect numbers(tab, cells).join(" ") == expected
}

type Rows = Int where 1 <= it <= 35
type Margin = Int where 0 <= it <= 2

// There may be blank rows outside the plates, and the lower one may be thick.
test "any two level plates have evenly spaced contours, as far apart as the key says" (
  upper: Voltage,
  lower: Voltage,
  gap: Rows,
  margin: Margin,
) {
  set_time_limit(120s)
  if upper == lower { return }
  rows = List.filled(margin, ". .")
    + ["{upper.entry()} {upper.entry()}"]
    + List.filled(gap, ". .")
    + List.filled(1 + margin, "{lower.entry()} {lower.entry()}")
  tab = open_page("/#sheet={code_for(unnamed(sheet_of(rows.map(row => row[..]))))}")
  choose_decimals(tab, "0")
  await_settling(tab)
  expect_even_contours(
    tab,
    2,
    (upper.volts() - lower.volts()).abs() / F64(gap + 1),
    min(gap + 1, 5),
  )
}
