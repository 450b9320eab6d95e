import test_tabs { css }
import ./driving { open_page, press_keys }

with test_tabs

test "while the help is open, keys don't change the sheet behind it" {
  tab = open_page()
  tab.click("How it works")
  expect tab.has_text(css("dialog"), "Make metal")
  press_keys(tab, "m 5 escape")
  expect tab.count(css("dialog")) == 0 and tab.count(css(".numbers .metal")) == 0
  expect tab.value("Voltage to set") == ""
  tab.press("m")
  expect tab.count(css(".numbers .metal")) == 1
}
