import test_tabs { BrowserTab, css }
import ./drawing { Point }
import ./driving { await_settling, choose_decimals, open_page, open_slope }

with test_tabs

// Each of the lines in a path, as its points.
fn lines_in(tab: BrowserTab, selector: Str) -> List<List<Point>> {
  data = tab.attribute(css(selector), "d") else panic("the path has no data")
  data.replace("Z", "").split('M').list()[1..].map(line => line.split('L').list().map(point_in))
}

fn point_in(text: Str) -> Point {
  [x, y] =
    text.words().list().filter_map(word => word.to_float()) else panic("a point has two numbers")
  Point { x, y }
}

fn contour_positions(tab: BrowserTab) -> List<Text> {
  points = lines_in(tab, ".contours").flat_map(line => line)
  Set.of(points.map(point => point.x.to_fixed(1))).keys().sorted()
}

test "an even slope of 10 V a cell has upright contours, half a cell apart" {
  // The one for 5 V is a hair past 6.0, so it would be on the typed cells.
  expect contour_positions(open_slope())
    == ["1.0", "1.5", "2.0", "2.5", "3.0", "3.5", "4.0", "4.5", "5.0", "5.5"]
}

test "every arrow on it points to the right, and they're all one size" {
  darts = lines_in(open_slope(), ".arrows")
  expect darts.size == 6 * 4
  expect darts.all(
    dart => (dart[0].x - dart[2].x).to_fixed(3) == "0.348" and dart[0].y == dart[2].y
  )
}

test "each layer can be hidden and brought back" {
  (label, selector) =
    each(("Numbers", "[data-cell=A1]"), ("Contours", ".contours"), ("Arrows", ".arrows"))
  tab = open_slope()
  tab.click(label)
  expect tab.count(css(selector)) == 0 and tab.count(css("[data-cell=A1], .contours, .arrows")) == 2
  tab.click(label)
  expect tab.count(css(selector)) == 1
}

// Whether a contour comes within this distance of the middle of row 5, as far along as B5's number.
fn is_contour_before_a5_or_b5(tab: BrowserTab, distance: F64) -> Bool {
  lines_in(tab, ".contours")
    .any(line => line.any(point => point.x < 1.5 and (point.y - 4.5).abs() < distance))
}

test "no scrap of contour stands before the first example's A5 and B5, while they show" {
  set_time_limit(120s)
  tab = open_page()
  await_settling(tab)
  for (choice, distance) in [("Auto", 0.18), ("0", 0.25), ("1", 0.18), ("2", 0.17)] {
    choose_decimals(tab, choice)
    expect not is_contour_before_a5_or_b5(tab, distance)
  }

  tab.click("Numbers")
  expect is_contour_before_a5_or_b5(tab, 0.05)
}
