import test_tabs { open_tab }
import ./driving { copied_link, linked_code, open_page }
import ./pictures { Doodle }
import ./sheet_code { code_for, read_code }

with test_tabs

test "a link asks its host for just the page, and opens its sheet all the same" (doodle: Doodle) {
  set_time_limit(120s)
  sheet = unnamed(doodle.sheet())
  tab = open_page("/?sheet={code_for(sheet)}")
  (_, after_scheme) = copied_link(tab).cut_text("://")
  address = "/{(after_scheme else "").cut('/').1 else ""}"
  expect address.cut('#').0 == "/"
  friend = open_tab(address, browser: "friend")
  expect read_code(linked_code(friend)) == sheet
}
