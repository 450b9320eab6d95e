// The whole page on small screens, and worked by touch.
import test_tabs { BrowserTab, css, open_blank_tab }
import ./driving { numbers, open_page }

with test_tabs

test "the page fits a phone, where Zoom makes the cells large enough to read" {
  tab = open_page()
  tab.resize(390, 800)
  expect not tab.overflows_horizontally(css("html"))
    and not tab.overflows_horizontally(css(".stage"))
  tab.click("Zoom")
  expect tab.bounding_box(css(".fills rect:first-child")).width > 35.0
  expect not tab.overflows_horizontally(css("html"))
}

type Phone { tab: BrowserTab, width: F64, height: F64 }

fn open_phone(width: Int, height: Int) -> Phone {
  tab = open_blank_tab()
  tab.add_touch_screen()
  tab.resize(width, height)
  tab.visit("/")
  tab.set_frame_rate(1)
  Phone { tab, width: F64(width), height: F64(height) }
}

fn Phone.shows(self, target: Str) -> Bool {
  box = @tab.bounding_box(target)
  0.0 <= box.y and box.y + box.height <= @height
}

// Swipes up or down, so far across the screen, until the target is in sight.
fn Phone.swipe_to(self, target: Str, across: F64) {
  page = css(".app")
  for _ in 0..12 {
    if @shows(target) { return }
    (from, to) = if @tab.bounding_box(target).y < 0.0 { (0.3, 0.8) } else { (0.8, 0.3) }
    top = @tab.bounding_box(page).y
    @tab.finger_down(page, across * @width, from * @height - top)
    @tab.finger_move(page, across * @width, to * @height - top)
    @tab.finger_up()
  }

  expect @shows(target)
}

fn Phone.tour(self, across: F64) {
  for target in [
    css(".headings text", text: "19"),
    "Start over",
    css(".comparison"),
    "Steepness",
    "Examples",
  ] {
    @swipe_to(target, across)
  }

  expect @tab.is_disabled("Undo")
}

test "a large phone held sideways has a grid to read, a Zoom box and a page that scrolls" {
  set_time_limit(120s)
  (width, height) = each((932, 430), (915, 412), (915, 350))
  phone = open_phone(width, height)
  expect phone.tab.bounding_box(css(".fills")).width >= 400.0 and phone.tab.is_visible("Zoom")
  phone.tour(0.5)
  expect phone.tab.value("Selected cells") == "G11"
}

// The grid keeps a finger for itself, so some other part of the screen has to be there to swipe.
test "on any touch screen held sideways, a finger can select, draw and still go round the page" {
  set_time_limit(120s)
  (width, height) = each((667, 375), (844, 390), (900, 412), (932, 430), (960, 540), (1024, 600))
  phone = open_phone(width, height)
  (tab, board) = (phone.tab, css("#board svg"))
  expect tab.bounding_box(css(".fills")).width >= 400.0
    and not tab.overflows_horizontally(css("html"))
  phone.tour(0.75)

  for (tool, column) in [("Select", 2.5), ("Draw", 3.5)] {
    phone.swipe_to(tool, 0.75)
    tab.tap(tool)
    phone.swipe_to(css(".headings text", text: "9"), 0.75)
    tab.finger_down(board, column, 5.5)
    tab.finger_move(board, column, 7.5)
    tab.finger_up()
    if tool == "Select" { expect tab.value("Selected cells") == "C6:C8" }
  }

  expect numbers(tab, "D6 D7 D8") == ["0", "0", "0"]
  tab.click("Undo")

  // The pencil on a zoomed grid leaves the least to swipe on.
  phone.swipe_to("Zoom", 0.75)
  tab.tap("Zoom")
  expect tab.bounding_box(css(".fills rect:first-child")).width > 35.0
  phone.tour(0.75)
}
