import test_tabs { BrowserTab, css }
import ./driving {
  NoHighlight, await_settling, comparison_of, numbers, open_example, open_page, open_slope, select,
  set,
}
import ./highlight { Highlight }
import ./names { unnamed }
import ./pictures { Doodle }
import ./scenes { Scene }
import ./sheet_code { code_for }
import ./solver { solved_field }
import ./wiring { Wiring }

with test_tabs, Highlight = NoHighlight {}

test "lightning favors the rod, and the hill once the rod is gone" {
  tab = open_page()
  expect tab.count(css(".spark, .drop")) == 0
  await_settling(tab)
  expect tab.texts(css(".drop")) == ["16.72 V per cell"] and tab.is_visible("G11 to G12")
  expect ["cx", "cy"].map(name => tab.attribute(css(".spark circle"), name) else "")
    == ["6.5", "11"]
  expect tab.attribute(css(".spark .glow"), "d") is some(bolt)
    and bolt.starts_with("M6.5 1L")
    and bolt.ends_with("L6.5 11")

  select(tab, "G12:G18")
  tab.click("Blank")
  await_settling(tab)
  tab.click("S11 to S12")
  expect tab.value("Selected cells") == "S11"
}

test "an even slope favors no place, so it has no spark" {
  tab = open_slope()
  expect tab.texts(css(".drop")) == ["10.00 V per cell"] and tab.count(css(".spark")) == 0
  expect tab.has_text(css("aside"), "as steeply in 29 other places.")
}

test "the spark can be hidden" {
  tab = open_example("Small enough to check")
  expect tab.count(css(".spark")) == 1
  tab.click("Spark")
  expect tab.count(css(".spark")) == 0
}

test "the faintest even slope is as steep all the way along" {
  tab = open_page("/?sheet=41x1_0.01x1_x39_0x1")
  await_settling(tab)
  expect tab.has_text(css("aside"), "as steeply in 39 other places.")
}

test "a steeper step that has no air in it doesn't make the panel wrong" {
  tab = open_page("/#sheet=5x1_100x1_Mx1_0x1_x1_10x1")
  await_settling(tab)
  expect numbers(tab, "A1 B1 C1 D1") == ["100", "50.0", "0", "5.0"]
  expect tab.has_text(css("aside"), "In the air, the numbers fall most steeply from D1 to C1")
}

test "no step that the panel speaks of is steeper than the one that it names" (doodle: Doodle) {
  set_time_limit(120s)
  sheet = doodle.sheet()
  tab = open_page("/#sheet={code_for(unnamed(sheet))}")
  await_settling(tab)
  named = tab.texts(css(".drop")).first() else return
  named_drop = named.cut(' ').0.to_float() else panic("the drop is a number")
  expect tab.has_text(css("[aria-label='Strongest field']"), "In the air")
  field = solved_field(Wiring(sheet))
  for high in 0..sheet.cells.size {
    for low in sheet.shape.neighbors(high) {
      if sheet.cells[high] != :blank and sheet.cells[low] != :blank { continue }
      drop = (field.volts_at(high) else continue) - (field.volts_at(low) else continue)

      // The figure has at least one decimal.
      expect drop < named_drop + 0.05
    }
  }
}

// The figure, and then the sentence from its two cells on.
fn strongest(tab: BrowserTab) -> Text {
  [figure, sentence] =
    tab.texts(css(".drop, [aria-label='Strongest field'] p")) else panic("the section isn't there")
  "{figure} {sentence.replace("In the air, the numbers fall most steeply ", "")}"
}

test "a step that's steeper by only its last digit is the one that's named" {
  set_time_limit(120s)
  tab = open_example("Two plates")
  set(tab, "H7:T7", "10000")
  set(tab, "A19", "I")
  await_settling(tab)
  expect strongest(tab) == "2031.8 V per cell from H12 to H13, so a spark would start there."
  expect tab.count(css(".spark")) == 1
  expect comparison_of(tab) == ["Bottom plate 2031.8 H12 1.00×", "Top plate 2031.6 T8 1.00×"]
}

test "steps of 4999.75 V don't tie with those of 5000 V" {
  tab = open_page("/#sheet=7x1_0x1_x1_9999.5x1_Ix1_0x1_x1_10000x1")
  await_settling(tab)
  expect strongest(tab) == "5000.00 V per cell from F1 to E1, and as steeply in 1 other place."
  expect tab.count(css(".spark")) == 2
}

test "four steps that tie have a spark each, and five have none" {
  (code, others, sparks) = each(("5x1_40x1_x3_0x1", 3, 4), ("6x1_50x1_x4_0x1", 4, 0))
  tab = open_page("/#sheet={code}")
  await_settling(tab)
  expect strongest(tab)
    == "10.00 V per cell from A1 to B1, and as steeply in {others} other places."
  expect tab.count(css(".spark")) == sparks
}

table strongest_in(scene: Scene) -> Str {
  :lightning => "16.72 V per cell from G11 to G12, so a spark would start there."
  :small     => "39.39 V per cell from D3 to D4, so a spark would start there."
  :plates    => "40.23 V per cell from H7 to H8, and as steeply in 3 other places."
  :cage      => "8.31 V per cell from H9 to I9, and as steeply in 3 other places."
  :needles   => "17.80 V per cell from F3 to F4, so a spark would start there."
  :walls     => "13.36 V per cell from K7 to L7, so a spark would start there."
}

test "each example names its strongest field" {
  set_time_limit(120s)
  scene = each(Scene.all)
  expect strongest(open_example(scene.title)) == strongest_in(scene)
}
