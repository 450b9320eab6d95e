import test_tabs { BrowserTab, css, wait }
import ./driving {
  all_numbers, await_settling, choose, choose_decimals, comparison_of, linked_code, numbers,
  open_example, open_page, open_slope, open_spike, press_keys, progress, select, set,
}

with test_tabs

test "each layer can be hidden and brought back" {
  (label, selector) =
    each(("Numbers", "[data-cell=A1]"), ("Contours", ".contours"), ("Arrows", ".arrows"))
  tab = open_slope()
  tab.click(label)
  expect tab.count(css(selector)) == 0 and tab.count(css("[data-cell=A1], .contours, .arrows")) == 2
  tab.click(label)
  expect tab.count(css(selector)) == 1
}

fn numbers_at(tab: BrowserTab, choice: Str, names: Str) -> Text {
  choose_decimals(tab, choice)
  numbers(tab, names).join(" ")
}

test "the first example's numbers are rounded as chosen, and nothing else changes" {
  set_time_limit(120s)
  tab = open_page()
  await_settling(tab)
  expect tab.texts(css(".decimals option")) == ["Auto", "0", "1", "2"]
  expect tab.value("Decimals") == "auto"
  (panel, run) = (tab.texts(css("aside")), progress(tab))
  for (choice, expected) in [
    ("0", "100 92 17 12 1"),
    ("2", "100 92.48 16.72 11.85 0.62"),
    ("Auto", "100 92.5 16.7 11.8 0.6"),
  ] {
    expect numbers_at(tab, choice, "A1 A2 G11 S11 F18") == expected
    expect tab.texts(css(".value")) == ["16.72 V"]
      and comparison_of(tab)[0] == "Rod 16.72 G11 1.41×"
    expect tab.texts(css("aside")) == panel and progress(tab) == run
    expect tab.is_disabled("Undo")
      and tab.stored_keys(:unsent).is_empty()
      and tab.stored_keys(:local).is_empty()
  }
}

test "a typed voltage's decimals don't override the choice, which lasts through an edit" {
  set_time_limit(120s)
  tab = open_page()
  choose_decimals(tab, "0")
  set(tab, "A1:AA1", "−9999.75")
  select(tab, "G11")
  await_settling(tab)
  expect numbers(tab, "A1 A2 G11 A18").join(" ") == "−9999.75 −9248 −1672 −241"
  expect tab.texts(css(".value")) == ["−1672.059 V"]
  expect numbers_at(tab, "1", "A1 A2 G11 A18") == "−9999.75 −9248.0 −1672.1 −241.5"
  expect tab.texts(css(".value")) == ["−1672.059 V"]
}

test "the choice holds from sweep to sweep, and makes none itself" {
  tab = open_example("Small enough to check")
  for button in ["Start over", "Sweep once", "Sweep once"] { tab.click(button) }
  expect numbers_at(tab, "0", "D2 D3") == "38 6" and numbers_at(tab, "2", "D2 D3") == "37.50 6.25"
  choose_decimals(tab, "0")
  wait(10s)
  expect progress(tab).starts_with("Sweep 2. ")
  tab.click("Sweep once")
  expect numbers(tab, "D2 D3") == ["45", "13"]
}

test "a run that's under way goes on, and takes as many sweeps" {
  set_time_limit(120s)
  tab = open_page()
  wait(2s)
  choose_decimals(tab, "2")
  expect tab.is_enabled("Pause")
  await_settling(tab)
  expect progress(tab) == "Settled after 1,551 sweeps"
}

test "halves go away from zero at the chosen decimals, and no number passes a typed voltage" {
  (code, choice, expected) = each(
    ("5x1_-5x1_x1_0x1_x1_5x1", "0", "−5 −3 0 3 5"),
    ("6x1_-1x1_x4_1x1", "0", "−1 −1 0 0 1 1"),
    ("8x1_90.5x1_x1_Mx2_x1_10x1_Ix1_x1", "2", "90.5 70.38 50.25 50.25 30.13 10  ?"),
    ("8x1_90.5x1_x1_Mx2_x1_10x1_Ix1_x1", "0", "90.5 70 50 50 30 10  ?"),
    ("3x1_120.5x1_x1_120.9x1", "0", "120.5 120.7 120.9"),
  )
  tab = open_page("/#sheet={code}")
  await_settling(tab)
  choose_decimals(tab, choice)
  expect all_numbers(tab).join(" ") == expected
}

test "the choice lasts when another sheet is opened, but isn't linked or saved" {
  set_time_limit(120s)
  tab = open_page()
  choose_decimals(tab, "0")
  choose(tab, "Examples", "Two loose needles")
  await_settling(tab)
  expect numbers(tab, "F4 F7 M7 F10") == ["59", "59", "58", "59"]
  link = linked_code(tab)
  choose_decimals(tab, "Auto")
  expect linked_code(tab) == link
  choose_decimals(tab, "0")
  tab.reload()
  await_settling(tab)
  expect tab.value("Decimals") == "auto" and numbers(tab, "F4") == ["58.7"]
}

test "the keyboard chooses decimals, and no key that's pressed there reaches the sheet" {
  tab = open_spike()
  select(tab, "D3")

  // Asking for a layout moves the test to Chromium, which has a real select.
  _ = tab.bounding_box("Decimals")
  (run, code) = (progress(tab), linked_code(tab))
  tab.press_in("Numbers", "shift+tab")
  tab.press("down")
  expect tab.is_focused("Decimals") and tab.value("Decimals") == "zero"
  tab.press("2")
  expect tab.value("Decimals") == "two"
  press_keys(tab, "m i r delete backspace 5")

  // The same goes while its list is open.
  press_keys(tab, "space m r 5 up enter")
  expect tab.value("Decimals") == "one" and tab.value("Selected cells") == "D3"
  expect progress(tab) == run and linked_code(tab) == code and tab.is_disabled("Undo")
}

test "the choice is beside Numbers and in the window, on a phone too" {
  tab = open_spike()
  for width in [320, 390, 901, 1440] {
    tab.resize(width, 800)
    (choice, box) = (tab.bounding_box("Decimals"), tab.bounding_box("Numbers"))
    expect 0.0 <= choice.x and choice.x + choice.width <= box.x and choice.height >= 24.0
    expect choice.y <= box.y <= choice.y + choice.height
    expect not tab.overflows_horizontally(css("html"))
  }
}
