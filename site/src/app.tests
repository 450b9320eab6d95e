import test_tabs { BrowserTab, css, open_blank_tab, wait }
import ./driving {
  all_numbers, await_settling, numbers, open_example, open_page, press_keys, progress,
}

with test_tabs

test "the first screen settles by itself" {
  tab = open_page()
  expect numbers(tab, "G1 G11 G12") == ["100", "0.0", "0"]
  await_settling(tab)
  expect numbers(tab, "G1 G11 U11 G12") == ["100", "16.7", "10.5", "0"]
  expect progress(tab).starts_with("Settled after ")
}

test "a sealed room is marked as undetermined" {
  tab = open_example("A gap and a sealed room")
  expect tab.texts(css(".numbers .undetermined")) == List.filled(20, "?")
  tab.click("Numbers")
  expect all_numbers(tab) == List.filled(20, "?")
}

test "each sweep averages the numbers that were showing" {
  tab = open_example("Small enough to check")
  tab.click("Start over")
  expect progress(tab) == "Sweep 0. The next changes a cell by up to 33.33 V"
  tab.click("Sweep once")
  expect numbers(tab, "A1 A2 B2 B3") == ["100", "33.3", "25.0", "0.0"]
  tab.click("Sweep once")

  // A2 has three neighbors: (100 + 25 + 0) / 3. B2 has four: (100 + 33.3 + 25 + 0) / 4.
  expect numbers(tab, "A1 A2 B2 B3") == ["100", "41.7", "39.6", "6.3"]
  expect progress(tab).starts_with("Sweep 2. ")
}

test "Pause holds the numbers, and Settle goes on from them" {
  tab = open_page()
  wait(2s)
  tab.click("Pause")
  paused = progress(tab)
  wait(10s)
  expect progress(tab) == paused and paused.starts_with("Sweep ")
  tab.click("Settle")
  await_settling(tab)
  expect numbers(tab, "G11") == ["16.7"]
}

test "Start over stops a run that's under way" {
  tab = open_page()
  wait(2s)
  tab.click("Start over")
  wait(10s)
  expect numbers(tab, "G2") == ["0.0"] and tab.is_enabled("Settle")
}

test "Start over on a sheet that needs no sweeps says just that it's settled" {
  tab = open_page("/?sheet=3x1_5x1_x1_5x1")
  tab.click("Start over")
  expect numbers(tab, "A1 B1 C1") == ["5", "5.00", "5"] and progress(tab) == "Settled"
}

test "the page fits a phone, where Zoom makes the cells large enough to read" {
  tab = open_page()
  tab.resize(390, 800)
  expect not tab.overflows_horizontally(css("html"))
    and not tab.overflows_horizontally(css(".stage"))
  tab.click("Zoom")
  expect tab.bounding_box(css(".fills rect:first-child")).width > 35.0
  expect not tab.overflows_horizontally(css("html"))
}

test "every example opens with its lesson, at the cell that it's about" {
  set_time_limit(120s)
  scene = each(Scene.lightning, :small, :plates, :cage, :needles, :walls)
  tab = open_example(scene.title)
  expect tab.is_visible(lesson(scene)) and tab.value("Selected cells") == scene.focus
  expect progress(tab).starts_with("Settled after ")
}

test "keys that are pressed in a menu don't change the sheet" {
  tab = open_page()
  tab.click("New")
  press_keys(tab, "m 9 delete escape")
  expect tab.is_disabled("Undo") and tab.value("Voltage to set") == ""
}

test "no run of clicks, keys and reloads makes the page panic" {
  set_time_limit(120s)
  open_example("Small enough to check").run_random_steps(80)
}

test "the largest sheet settles, even with electrodes as small as they can be" {
  set_time_limit(120s)
  tab = open_page("/?sheet=41x29_10000x1_x1187_-10000x1")
  tab.set_frame_rate(10)
  await_settling(tab)

  // The sheet is the same upside down but for its signs, so its middle is at zero.
  expect numbers(tab, "A1 U15 AO29") == ["10000", "0", "−10000"]
}

test "a winding passage is solved directly, and the page says so" {
  set_time_limit(120s)
  turns = "_x20_Ix20_x22_x1_Ix20_x1".repeat(3)
  tab = open_page("/?sheet=21x13_100x1{turns}_x19_0x1")
  await_settling(tab)
  expect progress(tab) == "Sweeps were too slow here, so it was solved directly"
  expect numbers(tab, "K7") == ["50.0"]
}

type Phone { tab: BrowserTab, width: F64, height: F64 }

fn open_phone(width: Int, height: Int) -> Phone {
  tab = open_blank_tab()
  tab.add_touch_screen()
  tab.resize(width, height)
  tab.visit("/")
  tab.set_frame_rate(1)
  Phone { tab, width: F64(width), height: F64(height) }
}

fn Phone.shows(self, target: Str) -> Bool {
  box = @tab.bounding_box(target)
  0.0 <= box.y and box.y + box.height <= @height
}

// Swipes up or down, so far across the screen, until the target is in sight.
fn Phone.swipe_to(self, target: Str, across: F64) {
  page = css(".app")
  for _ in 0..12 {
    if @shows(target) { return }
    (from, to) = if @tab.bounding_box(target).y < 0.0 { (0.3, 0.8) } else { (0.8, 0.3) }
    top = @tab.bounding_box(page).y
    @tab.finger_down(page, across * @width, from * @height - top)
    @tab.finger_move(page, across * @width, to * @height - top)
    @tab.finger_up()
  }

  expect @shows(target)
}

fn Phone.tour(self, across: F64) {
  for target in [
    css(".headings text", text: "19"),
    "Start over",
    css(".comparison"),
    "Steepness",
    "Examples",
  ] {
    @swipe_to(target, across)
  }

  expect @tab.is_disabled("Undo")
}

test "a large phone held sideways has a grid to read, a Zoom box and a page that scrolls" {
  set_time_limit(120s)
  (width, height) = each((932, 430), (915, 412), (915, 350))
  phone = open_phone(width, height)
  expect phone.tab.bounding_box(css(".fills")).width >= 400.0 and phone.tab.is_visible("Zoom")
  phone.tour(0.5)
  expect phone.tab.value("Selected cells") == "G11"
}

// The grid keeps a finger for itself, so some other part of the screen has to be there to swipe.
test "on any touch screen held sideways, a finger can select, draw and still go round the page" {
  set_time_limit(120s)
  (width, height) = each((667, 375), (844, 390), (900, 412), (932, 430), (960, 540), (1024, 600))
  phone = open_phone(width, height)
  (tab, board) = (phone.tab, css("#board svg"))
  expect tab.bounding_box(css(".fills")).width >= 400.0
    and not tab.overflows_horizontally(css("html"))
  phone.tour(0.75)

  for (tool, column) in [("Select", 2.5), ("Draw", 3.5)] {
    phone.swipe_to(tool, 0.75)
    tab.tap(tool)
    phone.swipe_to(css(".headings text", text: "9"), 0.75)
    tab.finger_down(board, column, 5.5)
    tab.finger_move(board, column, 7.5)
    tab.finger_up()
    if tool == "Select" { expect tab.value("Selected cells") == "C6:C8" }
  }

  expect numbers(tab, "D6 D7 D8") == ["0", "0", "0"]
  tab.click("Undo")

  // The pencil on a zoomed grid leaves the least to swipe on.
  phone.swipe_to("Zoom", 0.75)
  tab.tap("Zoom")
  expect tab.bounding_box(css(".fills rect:first-child")).width > 35.0
  phone.tour(0.75)
}
