// The proofs stop at the page's vars and views. This works the page as a person would, beside a
// plain list of what's been typed and named, and checks the rules against what the grid shows.
import test_tabs { BrowserTab, css, wait }
import ./driving {
  NoHighlight, all_numbers, choose_baseline, choose_decimals, name_cells, open_page, progress,
  select, set,
}
import ./highlight { Highlight }
import ./sheet_code { read_code }

with test_tabs, Highlight = NoHighlight {}

const width = 3
const names = ["A1", "B1", "C1", "A2", "B2", "C2"]

table Entry | text: Str {
  blank     | ""
  metal     | "M"
  wall      | "I"
  low       | "-0.25"
  near      | "120.5"
  high      | "120.9"
}

table Label | text: Str {
  nothing   | ""
  lower     | "a"
  upper     | "A"
}

table Choice | text: Str | places: Int? {
  auto       | "Auto"    | none
  whole      | "0"       | 0
  tenths     | "1"       | 1
  hundredths | "2"       | 2
}

type Place = Int where 0 <= it < 6

type Step =
  | fill(Place, Place, Entry)
  | paste_pair(Place, Entry, Entry)
  | name_range(Place, Place, Label)
  | mark(Place)
  | round(Choice)
  | undo
  | redo
  | start_over
  | sweep
  | settle
  | reload

type Steps = List<Step> where it.size <= 12

type Work { cells: List<Entry>, labels: List<Label>, baseline: Label = :nothing }
type Model { now: Work, earlier: List<Work> = [], later: List<Work> = [], choice: Choice = :auto }

fn Model.change(edit self, take work: Work) {
  for at, cell in work.cells {
    if cell is :blank | :wall { work.labels[at] = :nothing }
  }

  if not work.labels.has(work.baseline) { work.baseline = :nothing }
  if work == @now { return }
  @earlier.push(replace(edit @now, work))
  @later.clear()
}

fn is_between(at: Int, a: Int, b: Int) -> Bool { min(a, b) <= at <= max(a, b) }

fn is_in_range(at: Int, from: Place, to: Place) -> Bool {
  is_between(at / width, from / width, to / width)
    and is_between(at % width, from % width, to % width)
}

fn take_step(tab: BrowserTab, edit model: Model, step: Step) {
  var work = copy model.now
  match step {
    :fill(from, to, entry) => {
      // An empty field that's left empty sets nothing, so a space is typed too.
      set(tab, "{names[from]}:{names[to]}", "{entry.text} ")
      for at, edit cell in work.cells {
        if is_in_range(at, from, to) { cell = entry }
      }

      model.change(work)
    }
    :paste_pair(at, left, right) => {
      select(tab, names[at])
      tab.paste(css("#board"), "{left.text}\t{right.text}")
      if at % width == width - 1 { return }
      (work.cells[at], work.cells[at + 1]) = (left, right)
      model.change(work)
    }
    :name_range(from, to, label) => {
      name_cells(tab, "{names[from]}:{names[to]}", "{label.text} ")

      // An entry that was refused is still in the field.
      tab.press("escape")
      for at, edit own in work.labels {
        if is_in_range(at, from, to) { own = label }
      }

      model.change(work)
    }
    :mark(at) => {
      label = work.labels[at]
      if label is :nothing { return }
      choose_baseline(tab, label.text)
      work.baseline = if work.baseline == label { :nothing } else { label }
      model.change(work)
    }
    :round(choice) => {
      choose_decimals(tab, choice.text)
      model.choice = choice
    }
    :undo => {
      tab.press_in(css("#board"), "ctrl+z")
      model.now = model.earlier.pop() else return
      model.later.push(work)
    }
    :redo => {
      tab.press_in(css("#board"), "ctrl+shift+z")
      model.now = model.later.pop() else return
      model.earlier.push(work)
    }
    :start_over => tab.click("Start over")
    :sweep => tab.press_in(css("#board"), "n")
    :settle => {
      tab.press_in(css("#board"), "s")
      wait(2s)
    }
    :reload => {
      tab.reload()
      model = Model { now: work }
    }
  }
}

fn touch(a: Int, b: Int) -> Bool {
  (a / width - b / width).abs() + (a % width - b % width).abs() == 1
}

fn reached_cells(cells: [Entry]) -> List<Bool> {
  var is_reached = cells.map(entry => entry.text.to_float() is not none)
  for _ in cells {
    for a in 0..cells.size {
      for b in 0..cells.size {
        if touch(a, b) and is_reached[a] and cells[b] is not :wall { is_reached[b] = true }
      }
    }
  }

  is_reached
}

fn expect_rules(tab: BrowserTab, cells: [Entry]) {
  shown = all_numbers(tab).map(text => text.replace("−", "-"))
  typed = cells.filter_map(entry => entry.text.to_float())
  is_reached = reached_cells(cells)
  for at, entry in cells {
    match entry {
      :wall => expect shown[at] == ""
      :low | :near | :high => expect shown[at] == entry.text
      :blank | :metal if not is_reached[at] => expect shown[at] == "?"
      :blank | :metal => expect shown[at].to_float() is some(volts)
        and typed.any(low => low <= volts)
        and typed.any(high => volts <= high)
    }

    for other in 0..cells.size {
      if touch(at, other) and entry is :metal and cells[other] is :metal {
        expect shown[at] == shown[other]
      }
    }
  }

  expect tab.count(css(".numbers .metal")) == cells.count(entry => entry is :metal)
}

// A number has the chosen decimals, unless it's within half a last digit of a voltage that has
// more.
fn expect_decimals(tab: BrowserTab, cells: [Entry], choice: Choice) {
  expect tab.value("Decimals") == ["auto", "zero", "one", "two"][Int(choice)]
  places = choice.places else return
  finer = cells
    .filter(entry => decimals_in(entry.text) > places)
    .filter_map(entry => entry.text.to_float())
  for text in tab.texts(css(".numbers .open, .numbers .metal")) {
    volts = text.replace("−", "-").to_float() else continue
    is_near_one = finer.any(typed => (typed - volts).abs() <= [0.5, 0.05][places] + 1e-9)
    expect decimals_in(text) == places or (decimals_in(text) > places and is_near_one)
  }
}

fn decimals_in(text: Str) -> Int { text.cut('.').1?.size else 0 }

fn expect_names(tab: BrowserTab, work: Work) {
  parts =
    Set.of(work.labels.filter(label => label is not :nothing).map(label => Text(label.text))).keys()
  expect tab.texts(css(".tags text")) == parts
    and tab.texts(css(".part")).sorted() == parts.sorted()
  expect tab.texts(css(".part[aria-pressed=true]")).join("") == work.baseline.text
  saved =
    read_code((tab.stored(:unsent, "sheet") else "").replace("\"", "")) else panic("it's saved")
  expect saved.names.map(name => Text(name?.text else ""))
    == work.labels.map(label => Text(label.text))
}

// Choosing decimals changes how the grid writes its numbers, so then they're read from the panel.
fn numbers_and_run(tab: BrowserTab, step: Step) -> List<Text> {
  numbers = if step is :round(_) { tab.texts(css("aside")) } else { all_numbers(tab) }
  numbers + tab.texts(css(".settle")) + [progress(tab)]
}

test "the grid keeps the rules after every edit, paste, name, choice, undo, sweep and reload" (
  steps: Steps,
) {
  set_time_limit(5m)

  // An edit makes the link's sheet the saved one, and a reload leaves nothing to undo.
  tab = open_page("/?sheet=3x2_x6")
  set(tab, "A1", "120.5")
  tab.reload()
  cells: List<Entry> = [:near, :blank, :blank, :blank, :blank, :blank]
  var model = Model { now: Work { cells, labels: List.filled(6, Label.nothing) } }
  for step in steps {
    (was, shown) = (copy model.now.cells, numbers_and_run(tab, step))
    take_step(tab, edit model, step)
    expect_rules(tab, model.now.cells)
    expect_names(tab, model.now)
    expect_decimals(tab, model.now.cells, model.choice)
    if model.now.cells == was and step is not (:start_over | :sweep | :settle | :reload) {
      // Frames go by during a step, so a run that's under way moves on, and may finish.
      if shown.has("Pause") {
        expect tab.is_visible("Pause") or progress(tab).starts_with("Settled")
      } else {
        expect numbers_and_run(tab, step) == shown
      }
    }
  }
}
