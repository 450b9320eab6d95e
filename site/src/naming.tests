import test_tabs { BrowserTab, css, wait }
import ./driving {
  await_a_sweep, await_settling, drag, linked_code, name_cells, numbers, open_page, open_spike,
  progress, select, set, spike_code,
}

with test_tabs

const too_long = "A name can have up to 20 characters."
const nothing_to_name = "Only typed or metal cells can have a name, and none is selected."

// What the field shows for each of some ranges.
fn names_at(tab: BrowserTab, ranges: Str) -> List<Text> {
  ranges.words().list().map(range => {
    select(tab, range)
    tab.value("Name")
  })
}

test "a name is trimmed, and goes on the typed cells of the selection in one step" {
  tab = open_spike()
  name_cells(tab, "D3:D5", " Spike ")
  expect tab.is_focused(css("#board"))
  expect names_at(tab, "D3 D4 D5 C5 D3:D5 C5:D5") == ["", "Spike", "Spike", "", "Spike", ""]
  name_cells(tab, "D4", "Spike")
  tab.click("Undo")
  expect linked_code(tab) == spike_code and tab.is_disabled("Undo")
}

test "an empty entry removes names, even where they differ" {
  tab = open_spike()
  name_cells(tab, "D4", "Spike")
  name_cells(tab, "A5:G5", "Ground")
  select(tab, "A1:G5")
  tab.press_in("Name", "enter")
  expect linked_code(tab) == spike_code
}

test "a refused name gets a reason, stays to be mended, and adds nothing to undo" {
  (range, typed, reason) =
    each(("A2:C3", "Air", nothing_to_name), ("D4", "abcdefghijklmnopqrstu", too_long))
  tab = open_spike()
  name_cells(tab, range, typed)
  expect tab.texts(css(".problem")) == [reason] and tab.value("Name") == typed
  if each(false, true) {
    tab.press("escape")
  } else {
    select(tab, "A1")
    expect tab.is_visible("Nothing was named. {reason}")
  }

  expect tab.count(css(".problem")) == 0 and tab.value("Name") == ""
  expect linked_code(tab) == spike_code and tab.is_disabled("Undo")
}

test "the reason is in sight, wherever the bar wraps" {
  tab = open_spike()
  name_cells(tab, "A2", "Air")
  for width in [320, 390, 600, 901, 1000, 1260, 1440] {
    tab.resize(width, 800)
    box = tab.bounding_box(css(".problem"))
    expect 0.0 <= box.x and box.x + box.width <= F64(width)
  }
}

test "a click on another cell sets a half-typed name where it was begun" {
  tab = open_spike()
  select(tab, "D4")
  tab.type("Name", "Tip")
  drag(tab, (1, 1), (1, 1))
  expect names_at(tab, "A1 D4") == ["", "Tip"]
}

test "a cell loses its name however it's made blank or an insulator" {
  tab = open_spike()
  name_cells(tab, "A1:G1", "Cloud")
  set(tab, "A1", "I")
  select(tab, "B1")
  tab.press("delete")
  select(tab, "C1")
  tab.paste(css("#board"), "\t7\tM")
  for button in ["Draw", "Insulator"] { tab.click(button) }
  drag(tab, (6, 1), (6, 1))
  tab.click("Select")
  set(tab, "A1:G1", "100")
  expect names_at(tab, "A1 B1 C1 D1 E1 F1 G1") == ["", "", "", "Cloud", "Cloud", "", "Cloud"]
}

test "copied cells carry no names" {
  tab = open_spike()
  name_cells(tab, "D4", "Spike")
  tab.press("ctrl+c")
  select(tab, "B3")
  tab.paste(css("#board"), tab.copied() else "")
  expect numbers(tab, "B3") == ["0"] and names_at(tab, "B3 D4") == ["", "Spike"]
}

test "naming in one tab leaves the run in another alone" {
  first = open_spike()
  set(first, "D4", "1")
  second = open_page()
  for button in ["Start over", "Sweep once"] { second.click(button) }
  name_cells(first, "D4", "Spike")
  wait(5s)
  expect names_at(second, "D4") == ["Spike"] and progress(second).starts_with("Sweep 1. ")
}

test "naming doesn't stop a run, or change its count of sweeps" {
  unnamed = open_page("/#sheet=24x1_9x1_x22_0x1")
  await_settling(unnamed)
  tab = open_page("/#sheet=24x1_9x1_x22_0x1")
  await_a_sweep(tab)
  name_cells(tab, "A1", "Plate")
  tab.click("Undo")
  expect tab.is_enabled("Pause")
  await_settling(tab)
  expect progress(tab) == progress(unnamed)
}
