// Steps and questions that the page tests share.
import test_tabs { BrowserTab, becomes_true, css, open_tab }

// Frames are far apart, so that a test doesn't have to draw hundreds of them.
pub fn open_page(address: Str = "/") -> BrowserTab {
  tab = open_tab(address)
  tab.set_frame_rate(1)
  tab
}

pub fn open_example(title: Str) -> BrowserTab {
  tab = open_page()
  tab.click("Examples")
  tab.click(title)
  await_settling(tab)
  tab
}

pub fn await_settling(tab: BrowserTab) {
  expect becomes_true(
    5m,
    () => tab.is_disabled("Sweep once") and tab.count(css("[aria-busy=true]")) == 0,
  )
}

// What's written in some cells, which are named in the order that they're drawn, as in "A1 B1".
pub fn numbers(tab: BrowserTab, names: Str) -> List<Text> {
  tab.texts(css(names.words().list().map(name => "[data-cell={name}]").join(", ")))
}

pub fn progress(tab: BrowserTab) -> Text { tab.texts(css(".progress")).join("") }
