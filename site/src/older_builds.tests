// What an older build of the page has saved, before this one was opened or in a tab beside it.
import test_tabs { BrowserTab, open_blank_tab }
import ./driving {
  NoHighlight, all_numbers, await_settling, choose, earlier_sheets, linked_code, numbers,
  open_after_crash, open_page, set, spike_code,
}
import ./highlight { Highlight }

with test_tabs, Highlight = NoHighlight {}

const notice = "Your changes couldn't be saved on this device."

// The texts are written out as that build wrote them, so that no change of ours can alter them.
fn save_as_older_build(tab: BrowserTab, sheet: Str, earlier: [Text]) {
  quoted = earlier.map(code => "\"{code}\"").join(",")
  tab.store(:local, "earlier sheets", "\{\"codes\":[{quoted}]}")
  tab.store(:local, "sheet", "\"{sheet}\"")
}

fn open_upgraded() -> BrowserTab {
  tab = open_blank_tab()
  save_as_older_build(tab, "3x1_8x1_x1_2x1", ["1x1_-1x1", "2x1_-2x2"])
  tab.visit("/")
  tab.set_frame_rate(1)
  tab
}

fn grid_once_page_settles(tab: BrowserTab) -> Text {
  await_settling(tab)
  all_numbers(tab).join(" ")
}

// It opens each in turn, from Sheet 1.
fn rows_under_earlier(tab: BrowserTab) -> List<Text> {
  earlier_sheets(tab).reversed().map(label => {
    choose(tab, "Earlier", label)
    grid_once_page_settles(tab)
  })
}

test "an older build's sheet and Earlier open as they did, and go on through a reload or a crash" {
  tab = open_upgraded()
  expect grid_once_page_settles(tab) == "8 5.00 2"
  expect earlier_sheets(tab) == ["Sheet 2, 2 × 1 cells", "Sheet 1, 1 × 1 cells"]
  set(tab, "C1", "4")
  if each(false, true) { tab.reload() }
  later = if each(false, true) { open_after_crash(tab) } else { tab }
  expect grid_once_page_settles(later) == "8 6.00 4"
  expect rows_under_earlier(later) == ["−1", "−2 −2"]
}

test "an older build's sheet goes under Earlier when another is opened" {
  tab = open_upgraded()
  choose(tab, "New", "9 × 7 cells")
  expect rows_under_earlier(open_after_crash(tab)) == ["−1", "−2 −2", "8 5.00 2"]
}

test "an example that an older build saved opens without names, and still isn't kept" {
  tab = open_page("/?sheet=1x1_x1")
  tab.store(each(test_tabs.TabStorageArea.local, :unsent), "sheet", "\"{spike_code}\"")
  tab.visit("/")
  expect linked_code(tab) == spike_code and tab.is_visible("Small enough to check")
  choose(tab, "New", "9 × 7 cells")
  expect earlier_sheets(tab).is_empty()
}

// After a crash the page opens on stale storage, and a save would hide what's about to come back.
test "just opening the page saves nothing, and what a crash took is shown when it's put back" {
  tab = open_upgraded()
  await_settling(tab)
  expect tab.stored_keys(:unsent).is_empty()
  tab.store(:unsent, "sheet", "\"3x1_8x1_x1_6x1\"")
  expect grid_once_page_settles(tab) == "8 7.00 6"
}

test "with no room to save, an older build's sheets are all still there" {
  tab = open_upgraded()
  tab.set_storage_full(true)
  if each(false, true) { set(tab, "C1", "4") } else { choose(tab, "New", "9 × 7 cells") }
  expect tab.is_visible(notice)
  tab.reload()
  expect grid_once_page_settles(tab) == "8 5.00 2" and rows_under_earlier(tab) == ["−1", "−2 −2"]
}

test "a sheet that an older build saves later is listed, and keeps its number" {
  tab = open_upgraded()
  set(tab, "C1", "4")
  tab.store(:local, "sheet", "\"3x1_8x1_x1_0x1\"")
  expect grid_once_page_settles(tab) == "8 6.00 4" and tab.is_enabled("Undo")
  choose(tab, "New", "9 × 7 cells")
  expect rows_under_earlier(tab) == ["−1", "−2 −2", "8 4.00 0", "8 6.00 4"]
}

type Step = type_in | go_on | reload | older_types_in | older_goes_on
type Steps = List<Step> where it.size <= 6

// Each edit types a new voltage in A1. To go on is to open another sheet and edit that.
test "no sheet is lost, however this build and an older one take turns" (steps: Steps) {
  set_time_limit(5m)
  tab = open_blank_tab()
  var older_sheet = "100", older_list: List<Text> = ["200"], own_sheet: Text? = none
  var left = List<Text>(), taken_over = ""
  save_as_older_build(tab, "1x1_100x1", ["1x1_200x1"])
  tab.visit("/")
  for at, step in steps {
    match step {
      :type_in | :go_on => {
        if own_sheet is none { taken_over = copy older_sheet }
        if step is :go_on {
          left.push(own_sheet else older_sheet)
          tab.visit("/#sheet=1x1_x1")
        }

        set(tab, "A1", "{at}")
        own_sheet = "{at}"
      }
      :older_types_in | :older_goes_on => {
        if step is :older_goes_on { older_list.push(copy older_sheet) }
        older_sheet = "{at}"
        save_as_older_build(tab, "1x1_{at}x1", older_list.map(name => "1x1_{name}x1"))
      }
      :reload => tab.reload()
    }

    expect numbers(tab, "A1") == [own_sheet else older_sheet]
  }

  if own_sheet is not none and older_sheet != taken_over { left.push(older_sheet) }
  found = rows_under_earlier(open_page())
  expect found[..older_list.size] == older_list
  for sheet in left { expect found.has(sheet) }
}
