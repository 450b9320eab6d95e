import test_tabs { css, open_tab }

with test_tabs

test "the first screen shows the cloud, the rod and the air between" {
  tab = open_tab("/")
  expect tab.texts(css("[data-cell=G1], [data-cell=G12]")) == ["100", "0"]
  expect tab.count(css(".numbers text")) == 27 * 19
}

test "a sealed room is marked as undetermined" {
  tab = open_tab("/")
  tab.type("Example", "A gap and a sealed room")
  expect tab.texts(css(".numbers .undetermined")) == List.filled(20, "?")
}
