import test_tabs { css, wait }
import ./driving {
  all_numbers, await_settling, linked_code, numbers, open_example, open_page, open_slope, progress,
  set, third_row,
}

with test_tabs

test "each sweep averages the numbers that were showing" {
  tab = open_example("Small enough to check")
  tab.click("Start over")
  expect progress(tab) == "Sweep 0. The next changes a cell by up to 33.33 V"
  tab.click("Sweep once")
  expect numbers(tab, "A1 A2 B2 B3") == ["100", "33.3", "25.0", "0.0"]
  tab.click("Sweep once")

  // A2 has three neighbors: (100 + 25 + 0) / 3. B2 has four: (100 + 33.3 + 25 + 0) / 4.
  expect numbers(tab, "A1 A2 B2 B3") == ["100", "41.7", "39.6", "6.3"]
  expect progress(tab).starts_with("Sweep 2. ")
}

test "Pause holds the numbers, and Settle goes on from them" {
  tab = open_page()
  wait(2s)
  tab.click("Pause")
  paused = progress(tab)
  wait(10s)
  expect progress(tab) == paused and paused.starts_with("Sweep ")
  tab.click("Settle")
  await_settling(tab)
  expect numbers(tab, "G11") == ["16.7"]
}

test "Start over stops a run that's under way" {
  tab = open_page()
  wait(2s)
  tab.click("Start over")
  wait(10s)
  expect numbers(tab, "G2") == ["0.0"] and tab.is_enabled("Settle")
}

test "Start over on a sheet that needs no sweeps says just that it's settled" {
  tab = open_page("/?sheet=3x1_5x1_x1_5x1")
  tab.click("Start over")
  expect numbers(tab, "A1 B1 C1") == ["5", "5.00", "5"] and progress(tab) == "Settled"
}

test "Start over, Sweep once and Settle leave what was typed alone, by button or by key" {
  by_key = each(false, true)
  tab = open_page("/?sheet=6x1_-1.5x1_x1_Mx1_9x1_Ix1_x1")
  await_settling(tab)
  steps = [
    ("Start over", "r", "−1.5 0.00 0.00 9  ?"),
    ("Sweep once", "n", "−1.5 −0.75 4.50 9  ?"),
    ("Settle", "s", "−1.5 2.00 5.50 9  ?"),
  ]

  for (button, key, expected) in steps {
    if by_key { tab.press_in(css("#board"), key) } else { tab.click(button) }
    if key == "s" { await_settling(tab) }
    expect all_numbers(tab).join(" ") == expected and tab.is_disabled("Undo")
    expect linked_code(tab) == "6x1_-1.5x1_x1_Mx1_9x1_Ix1_x1"
  }
}

test "an edit waits for a sweep when settling after edits is off" {
  tab = open_slope()
  tab.click("Settle after edits")
  set(tab, "A1:A5", "100")
  wait(10s)
  expect third_row(tab) == "100 50.0 40.0 30.0 20.0 10.0 0"
  tab.press("n")
  expect third_row(tab) == "100 60.0 40.0 30.0 20.0 10.0 0"
}

test "the largest sheet settles, even with electrodes as small as they can be" {
  set_time_limit(120s)
  tab = open_page("/?sheet=41x29_10000x1_x1187_-10000x1")
  tab.set_frame_rate(10)
  await_settling(tab)

  // The sheet is the same upside down but for its signs, so its middle is at zero.
  expect numbers(tab, "A1 U15 AO29") == ["10000", "0", "−10000"]
}

test "a winding passage is solved directly, and the page says so" {
  set_time_limit(120s)
  turns = "_x20_Ix20_x22_x1_Ix20_x1".repeat(3)
  tab = open_page("/?sheet=21x13_100x1{turns}_x19_0x1")
  await_settling(tab)
  expect progress(tab) == "Sweeps were too slow here, so it was solved directly"
  expect numbers(tab, "K7") == ["50.0"]
}
