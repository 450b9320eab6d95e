import test_tabs { BrowserTab, css, role, wait }
import ./driving {
  all_numbers, await_a_sweep, await_settling, choose, linked_code, numbers, open_page, press_keys,
  progress, select, set,
}

with test_tabs

fn sheet_and_selection(tab: BrowserTab) -> List<Text> {
  fields = [tab.value("Selected cells"), tab.value("Voltage to set")]
  all_numbers(tab) + fields + [progress(tab), tab.copied() else ""]
}

test "no shortcut, other key or paste gets past an open menu or the help" {
  set_time_limit(120s)

  // There's something under Earlier, something to undo and redo, and a sweep to make.
  tab = open_page("/?sheet=3x3_x9")
  set(tab, "A1", "8")
  choose(tab, "New", "9 × 7 cells")
  tab.click("Settle after edits")
  for (cell, entry) in [("A1", "8"), ("B2", "2"), ("C3", "5")] { set(tab, cell, entry) }
  for button in ["Undo", "Sweep once"] { tab.click(button) }
  select(tab, "B2")
  before = sheet_and_selection(tab)

  opener = each("Examples", "New", "Earlier", "How it works")
  tab.click(opener)
  shortcuts = commands.map(command => command.keys.replace("mod", "ctrl"))
  for key in shortcuts + ["backspace", "5", "-", "left", "right", "shift+down", "end"] {
    tab.press(key)
    expect sheet_and_selection(tab) == before
  }

  // A browser may send a paste to where text was last selected, and not to what has the focus.
  for target in [":focus", if opener == "How it works" { "dialog ul" } else { "h1" }] {
    tab.paste(css(target), "7")
    expect sheet_and_selection(tab) == before
  }
}

test "S pauses the first example partway, and leaves its selected cell blank" {
  tab = open_page()
  await_a_sweep(tab)
  tab.press("s")
  paused = progress(tab)
  wait(10s)
  expect progress(tab) == paused and paused.starts_with("Sweep ") and tab.is_enabled("Settle")
  expect tab.count(css("[data-cell=G11].open")) == 1 and tab.is_disabled("Undo")
}

type Stage = under_way | paused | started_over | swept_once | settled

fn bring_to(tab: BrowserTab, stage: Stage) {
  await_a_sweep(tab)
  match stage {
    :under_way => expect tab.is_enabled("Pause")
    :paused => tab.click("Pause")
    :started_over => tab.click("Start over")
    :swept_once => tab.click("Sweep once")
    :settled => await_settling(tab)
  }
}

// The selection has a cell of each kind, so whatever it was filled with would show.
test "at each stage of a run, its keys and its buttons leave what was typed alone" {
  set_time_limit(120s)
  code = "24x1_-1.5x1_x19_Mx1_9x1_Ix1_x1"
  tab = open_page("/?sheet={code}")
  tab.press("ctrl+a")
  bring_to(tab, each(Stage.all))
  (key, button) = each(("r", "Start over"), ("n", "Sweep once"), ("s", css(".settle")))
  if each(false, true) { tab.press(key) } else if tab.is_enabled(button) { tab.click(button) }
  wait(2s)
  expect linked_code(tab) == code
  expect tab.is_disabled("Undo") and tab.stored_keys(:unsent).is_empty()
}

test "keys that are pressed in a menu don't change the sheet" {
  tab = open_page()
  tab.click("New")
  press_keys(tab, "m 9 delete escape")
  expect tab.is_disabled("Undo") and tab.value("Voltage to set") == ""
}

test "a paste changes nothing while a menu is open" {
  tab = open_page("/?sheet=3x1_8x1_x1_2x1")
  select(tab, "C1")
  tab.click("New")
  tab.paste(role(:menu), "5")
  expect numbers(tab, "C1") == ["2"] and tab.is_disabled("Undo")
  tab.press("escape")
  tab.paste("New", "5")
  await_settling(tab)
  expect numbers(tab, "B1 C1") == ["6.50", "5"]
}
