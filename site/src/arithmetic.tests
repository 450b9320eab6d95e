import test_tabs { BrowserTab, css }
import ./driving {
  NoHighlight, all_numbers, await_settling, numbers, open_example, open_page, open_slope, progress,
  select, set,
}
import ./highlight { Highlight }
import ./volts { Voltage }

with test_tabs, Highlight = NoHighlight {}

fn headline_and_sum(tab: BrowserTab) -> List<Text> {
  tab.texts(css("[aria-label='Selected cell'] .value, .sum"))
}

test "a blank cell shows its neighbors, each on its own side, and their average" {
  tab = open_example("Small enough to check")
  tab.click("Start over")
  tab.click("Sweep once")
  select(tab, "B2")
  expect tab.texts(css(".cross .north, .cross .west, .cross .east, .cross .south"))
    == ["100", "33.33", "25.00", "0.00"]
  expect headline_and_sum(tab) == ["25.00 V", "(100 + 33.33 + 25.00 + 0.00) ÷ 4 = 39.58"]
  expect tab.is_visible("The next sweep writes that here.")
  tab.click("Sweep once")
  expect headline_and_sum(tab)[0] == "39.58 V"
}

test "the sheet's edge and an insulator are left out of the sum" {
  tab = open_slope()
  set(tab, "A2:G2", "I")
  set(tab, "C1", "-20")
  await_settling(tab)
  select(tab, "B1")
  expect headline_and_sum(tab) == ["20.00 V", "(60 − 20) ÷ 2 = 20.00"]
  expect tab.texts(css(".cross .missing")) == ["edge", "insulator"]
  expect tab.is_visible("It's already the average, so it stays.")
}

test "metal averages its rim" {
  tab = open_slope()
  set(tab, "B1:C5", "M")
  await_settling(tab)

  // Five sides touch 60 V, and five touch 36 V.
  expect headline_and_sum(tab) == ["48.00 V", "480.00 ÷ 10 = 48.00"]
  expect tab.has_text(css("aside"), "has 10 cells and one voltage")
}

const unwired =
  "It touches a typed voltage, but isn't wired to it. To connect it, type that voltage in it."

test "each cell of a piece of metal that touches a typed voltage says that it isn't wired to it" {
  tab = open_page("/?sheet=5x1_100x1_Mx2_x1_0x1")
  await_settling(tab)
  select(tab, each("B1", "C1"))
  expect numbers(tab, "B1 C1") == ["66.7", "66.7"] and tab.has_text(css("aside"), unwired)
}

test "metal that touches no typed voltage says nothing of wires, and nor does a blank cell" {
  tab = open_page("/?sheet=5x1_100x1_x1_Mx1_x1_0x1")
  await_settling(tab)
  select(tab, each("B1", "C1"))
  expect numbers(tab, "C1") == ["50.0"] and not tab.has_text(css("aside"), unwired)
}

test "a cell that averages nothing has no sum" {
  (cell, expected) = each(("A1", "100 V"), ("K1", "Insulator"), ("M13", "Undetermined"))
  tab = open_example("A gap and a sealed room")
  select(tab, cell)
  expect headline_and_sum(tab) == [expected]
}

test "the longest rim at the highest voltage adds up exactly in the browser" {
  set_time_limit(120s)

  // Forty rows of a comb have 40 sides each that touch 9999.99 V, and its back has 20 more.
  teeth = "_Mx1_9999.99x1".repeat(20) + "_Mx1"
  tab = open_page("/?sheet=41x41{teeth.repeat(40)}_Mx41")
  select(tab, "A1")
  expect headline_and_sum(tab) == ["9999.990 V", "16199983.800 ÷ 1620 = 9999.990"]
}

test "a settled cell has one value, which doesn't depend on what was there before" {
  tab = open_page("/?sheet=17x1_{each("50", "100")}x1_x15_0x1")
  await_settling(tab)
  set(tab, "A1", "50")
  await_settling(tab)
  select(tab, "B1")
  expect tab.texts(css(".value, .sum, .total"))
    == ["46.88 V", "(50 + 43.75) ÷ 2 = 46.88", "46.88 V"]
}

test "a cell between two equal voltages reads as they do, though others are higher and lower" {
  tab = open_page("/?sheet=5x1_200x1_60.25x1_x1_60.25x1_0x1")
  await_settling(tab)
  select(tab, "C1")
  expect numbers(tab, "C1") == ["60.25"]
  expect headline_and_sum(tab) == ["60.250 V", "(60.25 + 60.25) ÷ 2 = 60.250"]
}

test "the decimals come and go with the voltage that needs them" {
  tab = open_page("/?sheet=5x1_200x1_x1_60.5x1_x1_0x1")
  await_settling(tab)
  expect numbers(tab, "A1 B1 C1 D1 E1") == ["200", "130.3", "60.5", "30.3", "0"]
  set(tab, "C1", "60")
  await_settling(tab)
  expect numbers(tab, "A1 B1 C1 D1 E1") == ["200", "130", "60", "30", "0"]
}

test "a half is rounded the same way in a cell, in its rim's total and in its shares" {
  tab = open_page("/?sheet=9x2_0.03x1_x7_0x1_Ix7_Mx1_Ix1")
  await_settling(tab)
  select(tab, "H2")
  expect tab.texts(css(".value, .sum, .total, .drop"))
    == ["0.0038 V", "0.0038 ÷ 1 = 0.0038", "0.0038 V", "0.0038 V per cell"]
}

// A row falls to 0 V in equal steps, and some metal hangs from its last blank cell. So the metal's
// voltage, its rim's total, its share of the plate and the steepest step are all one step.
test "the panel gives one number one figure, wherever it's shown" (plate: Voltage, is_short: Bool) {
  set_time_limit(120s)
  if plate.hundredths == 0 { return }
  blanks = if is_short { 3 } else { 19 }
  tab = open_page("/?sheet={blanks + 2}x2_{plate.entry()}x1_x{blanks}_0x1_Ix{blanks}_Mx1_Ix1")
  await_settling(tab)
  select(tab, if is_short { "D2" } else { "T2" })
  [value] = tab.texts(css(".value")) else panic("one cell is selected")
  step = value.replace(" V", "")
  expect tab.texts(css(".sum, .total, .shares tbody tr:first-child td:last-child, .drop"))
    == ["{step} ÷ 1 = {step}", value, value, "{value.replace("−", "")} per cell"]
}

// A1 is 20.125 from the first sweep on. D1 gets there by thirds, which nanovolts can't hold.
test "two cells that are both exactly 20.125 while sweeping both read 20.13" {
  tab = open_page("/#sheet=4x3_x1_0.25x1_x2_40x1_x1_40x1_x5")
  tab.click("Start over")
  for _ in 0..4 { tab.click("Sweep once") }
  expect numbers(tab, "A1 B1 C1 D1") == ["20.13", "0.25", "17.92", "20.13"]
  tab.click("Sweep once")
  expect numbers(tab, "A1 B1 C1 D1") == ["20.13", "0.25", "20.13", "20.13"]
}

test "a hundredth of a volt is written to suit it in the grid, under it and in the panel" {
  tab = open_page("/#sheet=4x1_0.01x1_x2_0x1")
  await_settling(tab)
  tab.click("Start over")
  for (more, sweeps, change) in [(0, 0, "5.0 mV"), (3, 3, "625.0 µV"), (10, 13, "610 nV")] {
    for _ in 0..more { tab.click("Sweep once") }
    expect progress(tab) == "Sweep {sweeps}. The next changes a cell by up to {change}"
  }

  tab.click("Settle")
  await_settling(tab)
  select(tab, "B1")
  expect all_numbers(tab) == ["0.01", "0.007", "0.003", "0"]
  expect tab.texts(css(".sum, .share")) == ["(0.01 + 0.0033) ÷ 2 = 0.0067", "66.67%", "33.33%"]
  expect tab.texts(css(".ramp span")) == ["0 V", "0.01 V"]
  expect tab.is_visible("Contours are 0.001 V apart. Arrows point downhill.")
}
