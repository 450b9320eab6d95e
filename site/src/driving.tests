// Steps and questions that the page tests share.
import test_tabs { BrowserTab, becomes_true, css, open_tab, role }
import ./highlight { Highlight }

// A test that highlights nothing can give the page this, and stay in the faster simulated browser.
pub data NoHighlight {}

pub NoHighlight is Highlight {
  fn is_showing(self) -> Bool { false }
  fn remove(self) {}
}

// Frames are far apart, so that a test doesn't have to draw hundreds of them.
pub fn open_page(address: Str = "/") -> BrowserTab {
  tab = open_tab(address)
  tab.set_frame_rate(1)
  tab
}

// The page as the worst crash would leave it, in a browser that has only the area that outlasts
// one.
pub fn open_after_crash(crashed: BrowserTab) -> BrowserTab {
  tab = open_tab("/?sheet=1x1_x1", browser: "restarted")
  for key in crashed.stored_keys(:unsent) { tab.store(:unsent, key, crashed.stored(:unsent, key)) }
  tab.visit("/")
  tab.set_frame_rate(1)
  tab
}

pub fn choose(tab: BrowserTab, menu: Str, item: Str) {
  tab.click(menu)
  tab.click(item)
}

pub fn earlier_sheets(tab: BrowserTab) -> List<Text> {
  if not tab.is_visible(role(:button, "Earlier")) { return [] }
  tab.click("Earlier")
  labels = tab.texts(css("[role=menuitem]"))
  tab.press("escape")
  labels
}

pub fn copied_link(tab: BrowserTab) -> Text {
  tab.click("Copy link")
  tab.copied() else panic("no link was copied")
}

// The sheet's code, as Copy link gives it.
pub fn linked_code(tab: BrowserTab) -> Text {
  copied_link(tab).cut_text("#sheet=").1 else panic("the link has no sheet")
}

pub fn open_example(title: Str) -> BrowserTab {
  tab = open_page()
  choose(tab, "Examples", title)
  await_settling(tab)
  tab
}

pub fn await_settling(tab: BrowserTab) {
  expect becomes_true(
    5m,
    () => tab.is_disabled("Sweep once") and tab.count(css("[aria-busy=true]")) == 0,
  )
}

pub fn await_a_sweep(tab: BrowserTab) {
  expect becomes_true(1m, () => not progress(tab).starts_with("Sweep 0."))
}

// What's written in some cells, which are named in the order that they're drawn, as in "A1 B1".
pub fn numbers(tab: BrowserTab, names: Str) -> List<Text> {
  tab.texts(css(names.words().list().map(name => "[data-cell={name}]").join(", ")))
}

// What's written in every cell, in reading order.
pub fn all_numbers(tab: BrowserTab) -> List<Text> { tab.texts(css(".numbers text")) }

pub fn progress(tab: BrowserTab) -> Text { tab.texts(css(".progress")).join("") }

pub fn select(tab: BrowserTab, range: Str) {
  tab.type("Selected cells", range)
  tab.press("enter")
}

// Moves the mouse to the middle of a cell. Line 0 and column 0 are the headings.
pub fn point_at_cell(tab: BrowserTab, column: Int, line: Int) {
  tab.point_at(css("#board svg"), max(F64(column) - 0.5, -0.1), max(F64(line) - 0.5, -0.1))
}

pub fn drag(tab: BrowserTab, from: (Int, Int), to: (Int, Int)) {
  point_at_cell(tab, from.0, from.1)
  tab.pointer_down()
  point_at_cell(tab, to.0, to.1)
  tab.pointer_up()
}

pub fn click_cell(tab: BrowserTab, column: Int, line: Int) {
  drag(tab, (column, line), (column, line))
}

pub fn press_keys(tab: BrowserTab, keys: Str) {
  for key in keys.words() { tab.press(key) }
}

pub fn set(tab: BrowserTab, range: Str, entry: Str) {
  select(tab, range)
  tab.type("Voltage to set", entry)
  tab.press("enter")
}

pub fn name_cells(tab: BrowserTab, range: Str, entry: Str) {
  select(tab, range)
  tab.type("Name", entry)
  tab.press("enter")
}

// The rows of "Field at each part".
pub fn comparison_of(tab: BrowserTab) -> List<Text> {
  tab.texts(css(".comparison tbody td")).chunks(4).map(row => row.join(" ").trim())
}

// The rows of "Where it comes from".
pub fn shares_table(tab: BrowserTab) -> List<Text> {
  tab.texts(css(".shares tbody td")).chunks(4).map(row => row.join(" | "))
}

// Neither of the side panel's tables needs scrolling sideways.
pub fn expect_tables_in_sight(tab: BrowserTab) {
  expect not tab.overflows_horizontally(
    css("html, aside, .comparison, .shares, aside th, aside td")
  )
  panel = tab.bounding_box(css("aside"))
  for box in tab.bounding_boxes(css("aside td, .total")) {
    expect panel.x <= box.x and box.x + box.width <= panel.x + panel.width
  }
}

pub fn choose_baseline(tab: BrowserTab, name: Str) { tab.click("Use {name} as the baseline") }

pub fn choose_decimals(tab: BrowserTab, choice: Str) { tab.type("Decimals", choice) }

// One row of 8 V, a blank cell and 2 V.
pub const row_link = "/#sheet=3x1_8x1_x1_2x1"

pub fn open_row() -> BrowserTab {
  tab = open_page(row_link)
  await_settling(tab)
  tab
}

// Seven columns and five rows with no names, which have 100 V in row 1, and 0 V in D4 and row 5.
pub const spike_code = "7x5_100x7_x17_0x1_x3_0x7"

pub fn open_spike() -> BrowserTab {
  tab = open_page("/#sheet={spike_code}")
  await_settling(tab)
  tab
}

// A sheet of seven columns and five rows, with 60 V down its left side and 0 V down its right.
pub fn open_slope() -> BrowserTab {
  tab = open_example("Small enough to check")
  set(tab, "A1:G5", "M")
  tab.click("Blank")
  set(tab, "A1:A5", "60")
  set(tab, "G1:G5", "0")
  await_settling(tab)
  tab
}

pub fn third_row(tab: BrowserTab) -> Text { numbers(tab, "A3 B3 C3 D3 E3 F3 G3").join(" ") }

// What that row of the slope settles at.
pub const slope_row = "60 50.0 40.0 30.0 20.0 10.0 0"
