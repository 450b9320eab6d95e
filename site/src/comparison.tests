import test_tabs { BrowserTab, css, open_tab, wait }
import ./driving {
  await_settling, choose, choose_baseline, comparison_of, expect_tables_in_sight, linked_code,
  name_cells, numbers, open_example, open_page, open_spike, progress, select, set,
}
import ./names { NamedSheet }
import ./pictures { sheet_of }
import ./sheet_code { code_for }

with test_tabs

const waiting = "It's waiting for the numbers to settle."

const first_example: List<Text> = [
  "Rod 16.72 G11 1.41×",
  "Hill 11.85 S11 1.00×",
  "Cloud 8.54 X2 0.72×",
  "Ground 2.41 A18 0.20×",
]

fn settled_comparison(tab: BrowserTab) -> List<Text> {
  await_settling(tab)
  comparison_of(tab)
}

fn open_named(code: Str, parts: [(Str, Str)]) -> BrowserTab {
  tab = open_page("/#sheet={code}")
  for (range, name) in parts { name_cells(tab, range, name) }
  tab
}

test "the rod beats the hill by 1.41, and any part can be the baseline" {
  set_time_limit(120s)
  tab = open_page()
  expect comparison_of(tab) == ["Cloud", "Rod", "Hill", "Ground"] and tab.is_visible(waiting)
  expect settled_comparison(tab) == first_example and not tab.is_visible(waiting)
  tab.click("S11")
  expect tab.value("Selected cells") == "S11"

  settled = progress(tab)
  choose_baseline(tab, "Rod")
  expect tab.texts(css(".comparison td:last-child")) == ["1.00×", "0.71×", "0.51×", "0.14×"]
  expect tab.texts(css(".part[aria-pressed=true]")) == ["Rod"]
  tab.click("Undo")
  expect comparison_of(tab) == first_example and tab.is_disabled("Undo")
  expect progress(tab) == settled
}

test "a shorter rod loses to the hill, until Undo" {
  set_time_limit(120s)
  tab = open_page()
  select(tab, "G12:G14")
  tab.click("Blank")
  expect settled_comparison(tab)[..2] == ["Hill 12.21 S11 1.00×", "Rod 11.88 G14 0.97×"]
  tab.click("Undo")
  expect settled_comparison(tab) == first_example
}

test "loose needles are compared, though metal has no share" {
  set_time_limit(120s)
  tab = open_example("Two loose needles")
  shown = comparison_of(tab)
  expect shown.has("Along 17.80 F3 2.48×") and shown.has("Across 7.18 S8 1.00×")
  expect tab.texts(css(".shares td:first-child")) == ["Cloud", "Ground"]
}

test "a sheet has a comparison once it has a part" {
  tab = open_spike()
  expect not tab.is_visible("Field at each part")
  name_cells(tab, "D3:D5", " Spike ")
  expect comparison_of(tab) == ["Spike 39.39 D3 1.00×"] and tab.is_visible("Field at each part")
}

test "naming, choosing a baseline and undoing them leave a paused run where it is" {
  tab = open_spike()
  for button in ["Start over", "Sweep once", "Sweep once"] { tab.click(button) }
  name_cells(tab, "D4", "Spike")
  choose_baseline(tab, "Spike")
  for (button, count) in [("Undo", 1), ("Undo", 0), ("Redo", 1), ("Redo", 1)] {
    tab.click(button)
    wait(5s)
    expect progress(tab).starts_with("Sweep 2. ") and numbers(tab, "D2") == ["37.5"]
    expect comparison_of(tab) == List.filled(count, "Spike")
      and tab.is_visible(waiting) == (count > 0)
  }
}

test "equal figures go in order of their parts' first cells" {
  tab = open_named("6x1_100x1_x1_40x1_x2_10x1", [("C1", "Mid"), ("F1", "Ends"), ("A1", "Ends")])
  expect settled_comparison(tab) == ["Ends 30.00 B1 1.00×", "Mid 30.00 B1 1.00×"]
}

test "a part with no step has dashes, and a baseline of zero or a dash gives no ratios" {
  tab = open_named("8x1_5x1_x1_5x1_Ix1_Mx1_x1_Ix1_9x1", [("A1", "a"), ("E1", "b"), ("H1", "c")])
  expect settled_comparison(tab) == ["a 0.000 B1 —", "b — — —", "c — — —"]
  set(tab, "C1", "7")
  choose_baseline(tab, "c")
  expect settled_comparison(tab) == ["a 1.000 B1 —", "b — — —", "c — — —"]
  choose_baseline(tab, "c")
  expect comparison_of(tab) == ["a 1.000 B1 1.00×", "b — — —", "c — — —"]
}

test "names and the baseline outlast a reload, and come with a link and from Earlier" {
  tip = "Tip_#2 x 50% é"
  tab = open_named("6x1_90x1_x1_Mx1_x2_0x1", [("C1", tip)])
  expect settled_comparison(tab) == ["{tip} 18.00 B1 1.00×"]
  tab.paste(css("#board"), "30")
  expect settled_comparison(tab) == ["{tip} 30.00 B1 1.00×"]
  name_cells(tab, "F1", "End")
  choose_baseline(tab, "End")
  expected = ["{tip} 30.00 B1 3.00×", "End 10.00 E1 1.00×"]
  expect comparison_of(tab) == expected
  tab.reload()
  expect settled_comparison(tab) == expected
  expect settled_comparison(open_tab("/#sheet={linked_code(tab)}", browser: "friend")) == expected
  choose(tab, "New", "9 × 7 cells")
  choose(tab, "Earlier", "Sheet 1, 6 × 1 cells")
  expect settled_comparison(tab) == expected
}

test "the baseline is dropped when its name leaves, and only Undo brings it back" {
  tab = open_named("6x1_90x1_x1_30x1_x2_0x1", [("C1", "Tip"), ("F1", "End")])
  choose_baseline(tab, "End")
  for name in ["end", "End"] { name_cells(tab, "F1", name) }
  expect settled_comparison(tab) == ["Tip 30.00 B1 1.00×", "End 10.00 E1 0.33×"]
  for _ in 0..2 { tab.click("Undo") }
  expect comparison_of(tab) == ["Tip 30.00 B1 3.00×", "End 10.00 E1 1.00×"]
  expect tab.attribute(css(".figure", text: "10.00"), "style") is some(style)
    and style.contains("0.333")
}

test "a baseline on a later page of the table sets the ratios on the first" {
  // The part named 7 is at 14 V, two steps from the 0 V in the middle row, and so on up to 30.
  plates = [1, 16].map(first => List.filled_by(15, at => "{2 * (first + at)} I").join(" "))
  sheet = sheet_of([plates[0], ". I ".repeat(15), "0 I ".repeat(15), ". I ".repeat(15), plates[1]])
  names = sheet.cells.map(content => match content {
    :typed(voltage) if voltage.hundredths > 0 => Name.read("{voltage.hundredths / 200}")
    else => none
  })

  tab = open_page("/#sheet={code_for(NamedSheet(sheet, names, none))}")
  expect settled_comparison(tab)[0] == "30 30.00 AC4 1.00×" and comparison_of(tab).size == 25
  tab.click(css("[aria-label=Comparison] button", text: "2"))
  choose_baseline(tab, "4")
  tab.click(css("[aria-label=Comparison] button:not(.part)", text: "1"))
  expect comparison_of(tab)[0] == "30 30.00 AC4 7.50×"
}

test "the first example's comparison and shares are in sight at 1440 × 900" {
  set_time_limit(120s)
  tab = open_page()
  tab.resize(1440, 900)
  expect settled_comparison(tab) == first_example
  for box in tab.bounding_boxes(css(".comparison tr, .shares tr")) {
    expect 0.0 <= box.y and box.y + box.height <= 900.0
  }
}

// The names are as wide as names get. The last column has the longest figures that there can be,
// the baseline has the smallest, and there are parts enough to need pages.
test "both tables fit each layout at its narrowest, with the longest names and figures" {
  set_time_limit(120s)
  wall = "I ".repeat(38)
  sheet = sheet_of(
    List.filled(9, "{wall} I I I")
      + [
        "{"1 ".repeat(38)} I I I",
        "{wall} I -9999.99 I",
        "{wall} 10000 . 10000",
        "{wall} I 10000 I",
      ]
      + ["0 {". ".repeat(9)} 0.01 {"I ".repeat(30)}"]
  )
  var names = List.filled_by(sheet.cells.size, cell => Name.read("{"W".repeat(17)}{cell}"))
  names[10 * 41 + 39] = Name.read("雷".repeat(20))
  names[13 * 41] = Name.read("W".repeat(20))
  tab = open_page("/#sheet={code_for(NamedSheet(sheet, names, names[13 * 41]))}")
  select(tab, "AN11")
  expect settled_comparison(tab)[0] == "{"雷".repeat(20)} 14999.993 AN12 14999993.00×"
  for width in [320, 360, 390, 901, 1251, 1440] {
    tab.resize(width, 800)
    expect_tables_in_sight(tab)
  }
}
