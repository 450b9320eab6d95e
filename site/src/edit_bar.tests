// The tests that point at cells run in Chromium, which has an Undo of its own.
import random
import test_tabs { BrowserTab, css }
import ./driving { all_numbers, click_cell, drag, numbers, open_page, open_row, press_keys }

with test_tabs

fn cloud_of(tab: BrowserTab) -> List<Text> { Set.of(all_numbers(tab)[..27]).keys() }

test "Ctrl+Z in a field that nothing's typed in leaves the cloud's 500 V alone" {
  set_time_limit(120s)
  tab = open_page()
  drag(tab, (1, 1), (27, 1))
  press_keys(tab, "5 0 0 enter")
  field = each("Name", "Voltage to set")
  tab.click(field)
  tab.press("ctrl+z")
  expect tab.is_focused(field)
  click_cell(tab, 3, 3)
  expect cloud_of(tab) == ["500"]
  if each(false, true) {
    tab.reload()
    expect cloud_of(tab) == ["500"]
  } else {
    tab.press("ctrl+z")
    expect cloud_of(tab) == ["100"]
  }
}

test "Ctrl+Z in the range field doesn't put one cell's first digit in others" {
  set_time_limit(120s)
  tab = open_page()
  click_cell(tab, 4, 5)
  press_keys(tab, "1 0 0 enter")
  drag(tab, (1, 1), (27, 1))
  tab.click("Selected cells")
  tab.press("ctrl+z")
  click_cell(tab, 3, 3)
  expect cloud_of(tab) == ["100"] and numbers(tab, "D5") == ["100"]
}

const range_field = "Selected cells"
const voltage_field = "Voltage to set"
const fields: List<Text> = [range_field, voltage_field, "Name"]
const history_keys = ["ctrl+z", "ctrl+shift+z", "ctrl+y"]

fn typed_cells(tab: BrowserTab) -> List<Text> { tab.texts(css(".numbers .typed")) }

// Presses the keys, and expects each to leave all but the field alone, and to show in it only a
// text that it has had since it was entered.
fn expect_to_stay_in(tab: BrowserTab, field: Str, had: [Text], keys: [Str]) {
  others = fields.filter(other => other != field)
  before = typed_cells(tab) + others.map(other => tab.value(other))
  for key in keys {
    tab.press(key)
    expect tab.is_focused(field) and had.has(tab.value(field))
    expect typed_cells(tab) + others.map(other => tab.value(other)) == before
  }
}

// Each visit begins with the earlier ones' typing still in the browser's own list of edits.
test "through many visits to the fields, a cell gets just the voltages that were entered for it" {
  set_time_limit(5m)
  var rng = random.new(each(1, 2, 3))
  tab = open_page("/#sheet=4x1_11x1_22x1_33x1_44x1")
  var cells = typed_cells(tab)
  for _ in 0..16 {
    (a, b) = (rng.below(4), rng.below(4))
    drag(tab, (a + 1, 1), (b + 1, 1))
    field = fields[rng.below(fields.size)]
    found = tab.value(field)
    entry = if rng.below(4) == 0 { "" } else { "{100 + rng.below(900)}" }

    // A digit that's pressed on the grid enters the voltage field.
    if field != voltage_field or entry.is_empty() or rng.below(2) == 0 {
      tab.click(field)
      tab.press("ctrl+a")
    }

    var had: List<Text> = [found]
    for digit in entry.chars {
      tab.press("{digit}")
      had.push(tab.value(field))
    }

    expect_to_stay_in(tab, field, had, List.filled_by(3, _ => history_keys[rng.below(3)]))
    is_undone = rng.below(2) == 0
    expect_to_stay_in(tab, field, had, List.filled(4, history_keys[if is_undone { 0 } else { 1 }]))
    is_entered = not (is_undone or entry.is_empty())
    expect tab.value(field) == if is_entered { entry } else { found }

    if rng.below(2) == 0 { tab.press("enter") }
    click_cell(tab, 1, 1)
    tab.press("ctrl+y")
    if is_entered and field == voltage_field {
      for at in min(a, b)..=max(a, b) { cells[at] = entry }
    }

    expect typed_cells(tab) == cells and tab.is_focused(css("#board"))
  }
}

test "Tab sets what's typed in each field, and a range that's off the sheet is dropped" {
  tab = open_row()
  tab.type(range_field, "b1")
  tab.press("tab")
  expect tab.value(range_field) == "B1" and tab.is_focused(voltage_field)
  press_keys(tab, "7 tab")
  expect tab.texts(css("[data-cell=B1].typed")) == ["7"]
  tab.type("Name", "Mid")
  tab.press("tab")
  expect tab.texts(css(".tags text")) == ["Mid"]
  tab.type(range_field, "d1")
  tab.press("tab")
  expect tab.is_visible("Name a cell or a range within A1:C1.") and tab.value(range_field) == "B1"
}
