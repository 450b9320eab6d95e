// The proofs stop at the page's vars and views. This works the page as a person would, beside a
// plain list of what's been typed, and checks the rules against what the grid shows.
import test_tabs { BrowserTab, css, wait }
import ./driving { open_page, select, set }

with test_tabs

const width = 3
const names = ["A1", "B1", "C1", "A2", "B2", "C2"]

table Entry | text: Str {
  blank     | ""
  metal     | "M"
  wall      | "I"
  low       | "-0.25"
  near      | "120.5"
  high      | "120.9"
}

type Place = Int where 0 <= it < 6

type Step =
  | fill(Place, Place, Entry)
  | paste_pair(Place, Entry, Entry)
  | undo
  | redo
  | start_over
  | sweep
  | settle
  | reload

type Steps = List<Step> where it.size <= 12

type Model { cells: List<Entry>, earlier: List<List<Entry>> = [], later: List<List<Entry>> = [] }

fn Model.change(edit self, take cells: List<Entry>) {
  if cells == @cells { return }
  @earlier.push(replace(edit @cells, cells))
  @later.clear()
}

fn is_between(at: Int, a: Int, b: Int) -> Bool { min(a, b) <= at <= max(a, b) }

fn take_step(tab: BrowserTab, edit model: Model, step: Step) {
  var cells = copy model.cells
  match step {
    :fill(from, to, entry) => {
      // An empty field that's left empty sets nothing, so a space is typed too.
      set(tab, "{names[from]}:{names[to]}", "{entry.text} ")
      for at, edit cell in cells {
        if is_between(at / width, from / width, to / width)
            and is_between(at % width, from % width, to % width) {
          cell = entry
        }
      }

      model.change(cells)
    }
    :paste_pair(at, left, right) => {
      select(tab, names[at])
      tab.paste(css("#board"), "{left.text}\t{right.text}")
      if at % width == width - 1 { return }
      (cells[at], cells[at + 1]) = (left, right)
      model.change(cells)
    }
    :undo => {
      tab.press_in(css("#board"), "ctrl+z")
      model.cells = model.earlier.pop() else return
      model.later.push(cells)
    }
    :redo => {
      tab.press_in(css("#board"), "ctrl+shift+z")
      model.cells = model.later.pop() else return
      model.earlier.push(cells)
    }
    :start_over => tab.click("Start over")
    :sweep => tab.press_in(css("#board"), "n")
    :settle => {
      tab.press_in(css("#board"), "s")
      wait(2s)
    }
    :reload => {
      tab.reload()
      model = Model { cells }
    }
  }
}

fn touch(a: Int, b: Int) -> Bool {
  (a / width - b / width).abs() + (a % width - b % width).abs() == 1
}

fn reached_cells(cells: [Entry]) -> List<Bool> {
  var is_reached = cells.map(entry => entry.text.to_float() is not none)
  for _ in cells {
    for a in 0..cells.size {
      for b in 0..cells.size {
        if touch(a, b) and is_reached[a] and cells[b] is not :wall { is_reached[b] = true }
      }
    }
  }

  is_reached
}

fn expect_rules(tab: BrowserTab, cells: [Entry]) {
  shown = tab.texts(css(".numbers text")).map(text => text.replace("−", "-"))
  typed = cells.filter_map(entry => entry.text.to_float())
  is_reached = reached_cells(cells)
  for at, entry in cells {
    match entry {
      :wall => expect shown[at] == ""
      :low | :near | :high => expect shown[at] == entry.text
      :blank | :metal if not is_reached[at] => expect shown[at] == "?"
      :blank | :metal => expect shown[at].to_float() is some(volts)
        and typed.any(low => low <= volts)
        and typed.any(high => volts <= high)
    }

    for other in 0..cells.size {
      if touch(at, other) and entry is :metal and cells[other] is :metal {
        expect shown[at] == shown[other]
      }
    }
  }

  expect tab.count(css(".numbers .metal")) == cells.count(entry => entry is :metal)
}

test "the grid keeps the rules after every edit, paste, undo, sweep and reload" (steps: Steps) {
  set_time_limit(5m)

  // An edit makes the link's sheet the saved one, and a reload leaves nothing to undo.
  tab = open_page("/?sheet=3x2_x6")
  set(tab, "A1", "120.5")
  tab.reload()
  var model = Model { cells: [:near, :blank, :blank, :blank, :blank, :blank] }
  for step in steps {
    take_step(tab, edit model, step)
    expect_rules(tab, model.cells)
  }
}
