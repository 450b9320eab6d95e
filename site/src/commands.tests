import test_tabs { BrowserTab, css }
import ./driving { choose, open_page, progress, select, set }

with test_tabs

fn sheet_and_selection(tab: BrowserTab) -> List<Text> {
  fields = [tab.value("Selected cells"), tab.value("Voltage to set")]
  tab.texts(css(".numbers text")) + fields + [progress(tab), tab.copied() else ""]
}

test "no shortcut, other key or paste gets past an open menu or the help" {
  set_time_limit(120s)

  // There's something under Earlier, something to undo and redo, and a sweep to make.
  tab = open_page("/?sheet=3x3_x9")
  set(tab, "A1", "8")
  choose(tab, "New", "9 × 7 cells")
  tab.click("Settle after edits")
  for (cell, entry) in [("A1", "8"), ("B2", "2"), ("C3", "5")] { set(tab, cell, entry) }
  for button in ["Undo", "Sweep once"] { tab.click(button) }
  select(tab, "B2")
  before = sheet_and_selection(tab)

  opener = each("Examples", "New", "Earlier", "How it works")
  tab.click(opener)
  shortcuts = commands.map(command => command.keys.replace("mod", "ctrl"))
  for key in shortcuts + ["backspace", "5", "-", "left", "right", "shift+down", "end"] {
    tab.press(key)
    expect sheet_and_selection(tab) == before
  }

  // A browser may send a paste to where text was last selected, and not to what has the focus.
  for target in [":focus", if opener == "How it works" { "dialog ul" } else { "h1" }] {
    tab.paste(css(target), "7")
    expect sheet_and_selection(tab) == before
  }
}
