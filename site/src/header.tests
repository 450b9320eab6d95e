import test_tabs { BrowserTab, css, open_tab }
import ./clipping
import ./driving { open_page }
import ./pictures { Doodle }

with test_tabs

fn all_cells(tab: BrowserTab) -> Text? {
  for key in ["ctrl+a", "ctrl+c"] { tab.press_in(css("#board"), key) }
  tab.copied()
}

test "a link asks its host for just the page, and opens its sheet all the same" (doodle: Doodle) {
  set_time_limit(120s)
  sheet = doodle.sheet()
  tab = open_page("/?sheet={code_for(sheet)}")
  tab.click("Copy link")
  (_, after_scheme) = (tab.copied() else "").cut_text("://")
  address = "/{(after_scheme else "").cut('/').1 else ""}"
  expect address.cut('#').0 == "/"
  expect all_cells(open_tab(address, browser: "friend"))
    == clipping.copied(sheet, sheet.shape.whole())
}
