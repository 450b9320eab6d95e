import test_tabs { css }
import ./driving {
  await_settling, expect_tables_in_sight, name_cells, numbers, open_example, open_page, open_slope,
  open_spike, select, set, shares_table,
}

with test_tabs

test "a cell a third of the way across owes two thirds to the nearer plate" {
  tab = open_slope()
  set(tab, "G1:G5", "-30")
  await_settling(tab)
  select(tab, "C3")
  expect shares_table(tab)
    == ["A1:A5 | 66.67% | × 60 V | 40.00 V", "G1:G5 | 33.33% | × −30 V | −10.00 V"]
  expect tab.texts(css(".total")) == ["30.00 V"] and numbers(tab, "C3") == ["30.0"]
}

test "the first example's shares are its four parts, and retyped cells have lost their name" {
  set_time_limit(120s)
  tab = open_page()
  expect tab.texts(css(".shares td:nth-child(-n+2)")).join(" ")
    == "Cloud 16.72% Rod 71.82% Hill 6.09% Ground 5.37%"
  for entry in [" ", "0"] { set(tab, "G12:G14", entry) }
  expect tab.texts(css(".shares td:first-child")) == ["Cloud", "G12:G14", "Hill", "Rod", "Ground"]
}

test "a named spike has a share of its own, and cuts the ground in two" {
  tab = open_spike()
  name_cells(tab, "D3:D5", " Spike ")
  select(tab, "D3")
  expect tab.texts(css(".shares td:nth-child(-n+2)")).join(" ")
    == "A1:G1 39.39% Spike 42.43% A5:C5 9.09% E5:G5 9.09%"
}

test "a part has a share for each of its voltages" {
  tab = open_page("/#sheet=6x1_100x1_x1_40x1_x2_10x1")
  for (cell, name) in [("A1", "Ends"), ("F1", "Ends"), ("C1", "Mid")] {
    name_cells(tab, cell, name)
  }

  select(tab, "D1")
  expect shares_table(tab) == [
    "Ends | 0.00% | × 100 V | 0.00 V",
    "Mid | 66.67% | × 40 V | 26.67 V",
    "Ends | 33.33% | × 10 V | 3.33 V",
  ]
}

test "before it has settled, the table says where a cell is heading" {
  tab = open_slope()
  tab.click("Start over")
  select(tab, "C3")
  expect not tab.has_text(css("aside"), "Where it comes from")
  expect tab.has_text(css("aside"), "Where it will settle")
    and tab.texts(css(".total")) == ["40.00 V"]
  tab.click("Settle")
  await_settling(tab)
  expect tab.has_text(css("aside"), "Where it comes from")
}

test "the discs' areas are in proportion to the typed cells' shares" {
  tab = open_slope()
  set(tab, "A2:G5", "I")
  select(tab, "C1")
  expect tab.count(css(".weights circle")) == 2

  // A1 counts twice as much as G1, and 0.46 / √2 is 0.325.
  expect tab.attribute(css(".weights [cx='0.5'][cy='0.5']"), "r") == "0.46"
  expect tab.attribute(css(".weights [cx='6.5'][cy='0.5']"), "r") == "0.325"
}

test "the Discs box hides the discs and the note about them, but not the shares" {
  tab = open_spike()
  select(tab, "D3")
  for is_on in [true, false, true] {
    expect tab.count(css(".weights")) == if is_on { 1 } else { 0 }
    expect tab.has_text(css("aside"), "pink discs") == is_on and shares_table(tab).size == 2
    tab.click("Discs")
  }
}

test "an insulator and an undetermined cell have no table" {
  tab = open_example("A gap and a sealed room")
  select(tab, "B2")
  expect shares_table(tab).size == 2
  select(tab, each("K1", "M13"))
  expect tab.count(css(".shares, .weights")) == 0
}

test "the total counts every electrode, even when the table needs more than one page" {
  // The top row has 41 electrodes, from 1 V to 41 V, over one long piece of metal.
  top_row = List.filled_by(41, at => "_{at + 1}x1").join("")
  tab = open_page("/?sheet=41x2{top_row}_Mx41")
  await_settling(tab)
  expect shares_table(tab)[0] == "A1 | 2.44% | × 1 V | 0.02 V" and shares_table(tab).size < 41
  expect tab.texts(css(".value, .total")) == ["21.00 V", "21.00 V"]
}

test "the shares of a cloud at −9999.75 V can be read without scrolling sideways" {
  set_time_limit(120s)
  tab = open_page()
  set(tab, "A1:AA1", "-9999.75")
  await_settling(tab)
  select(tab, "G11")
  expect shares_table(tab)[0] == "Cloud | 16.72% | × −9999.75 V | −1672.059 V"
  for (width, height) in [(1440, 900), (390, 800)] {
    tab.resize(width, height)
    expect_tables_in_sight(tab)
  }
}

// Digits are all one width, so no sheet has a wider table than this, where each column has its
// longest text. The last row's 41 electrodes bring in the buttons for the table's pages.
test "the longest figures and names are in sight, in each layout at its narrowest" {
  set_time_limit(120s)
  last_row = List.filled_by(41, at => "_{at}x1").join("")
  tab = open_page("/?sheet=41x29_-9999.99x1146_-10000x2{last_row}")
  select(tab, "AO28")
  expect shares_table(tab)[..2] == [
    "A1 and 1145 more | 0.00% | × −9999.99 V | 0.000 V",
    "AN28:AO28 | 100.00% | × −10000 V | −10000.000 V",
  ]

  for width in [320, 360, 390, 901, 1251, 1440] {
    tab.resize(width, 800)
    expect_tables_in_sight(tab)
  }
}

test "a share that ends in an exact half is rounded up" {
  tab = open_page("/#sheet=33x5{"_100x1_x31_0x1".repeat(5)}")
  for (cell, expected) in [
    ("B1", "96.88% 3.13%"), ("F3", "84.38% 15.63%"), ("AF1", "3.13% 96.88%"),
  ] {
    select(tab, cell)
    expect tab.texts(css(".share")).join(" ") == expected
  }
}
