import test_tabs { css }
import ./driving {
  all_numbers, await_settling, choose, click_cell, drag, numbers, open_example, open_page,
  press_keys, progress, shares_table,
}

with test_tabs

test "the first screen settles by itself" {
  tab = open_page()
  expect numbers(tab, "G1 G11 G12") == ["100", "0.0", "0"]
  await_settling(tab)
  expect numbers(tab, "G1 G11 U11 G12") == ["100", "16.7", "10.5", "0"]
  expect progress(tab).starts_with("Settled after ")
}

test "every example opens with its lesson, at the cell that it's about" {
  set_time_limit(120s)
  scene = each(Scene.lightning, :small, :plates, :cage, :needles, :walls)
  tab = open_example(scene.title)
  expect tab.is_visible(lesson(scene)) and tab.value("Selected cells") == scene.focus
  expect progress(tab).starts_with("Settled after ")
}

test "no run of clicks, keys and reloads makes the page panic" {
  set_time_limit(120s)
  open_example("Small enough to check").run_random_steps(80)
}

test "the example in README.md runs as it's shown" {
  set_time_limit(120s)
  tab = open_page()
  choose(tab, "New", "9 × 7 cells")
  for (from, to, keys) in [
    ((1, 1), (9, 1), "1 0 0 enter"),
    ((1, 7), (9, 7), "0 enter"),
    ((5, 5), (5, 6), "0 enter"),
  ] {
    drag(tab, from, to)
    press_keys(tab, keys)
  }

  tab.click("Name")
  tab.type("Name", "Spike")
  tab.press("enter")
  await_settling(tab)
  click_cell(tab, 5, 4)
  expect all_numbers(tab).chunks(9).map(row => row.join(" ")) == [
    "100 100 100 100 100 100 100 100 100",
    "81.4 81.1 80.5 79.7 79.3 79.7 80.5 81.1 81.4",
    "63.2 62.5 61.1 59.2 57.8 59.2 61.1 62.5 63.2",
    "45.7 44.6 42.1 38.1 33.5 38.1 42.1 44.6 45.7",
    "29.3 28.0 24.7 17.5 0 17.5 24.7 28.0 29.3",
    "14.2 13.4 11.3 7.2 0 7.2 11.3 13.4 14.2",
    "0 0 0 0 0 0 0 0 0",
  ]

  expect tab.texts(css(".sum, .drop"))
    == ["(57.77 + 38.06 + 38.06 + 0) ÷ 4 = 33.47", "33.47 V per cell"]
  expect tab.is_visible("E4 to E5")
    and shares_table(tab) == [
      "A1:I1 | 33.47% | × 100 V | 33.47 V",
      "Spike | 51.49% | × 0 V | 0.00 V",
      "A7:I7 | 15.04% | × 0 V | 0.00 V",
    ]
}
