// Works the page in two tabs, and then checks from a third that nobody's work has been lost, even
// if the browser has crashed. Each edit types a new voltage in A1, which a sheet is known by.
import test_tabs { BrowserTab, css }
import ./driving { NoHighlight, choose, earlier_sheets, numbers, open_after_crash, open_page, set }
import ./highlight { Highlight }

with test_tabs, Highlight = NoHighlight {}

type Step =
  | type_in
  | open_example
  | open_new
  | open_link
  | open_earlier
  | undo
  | redo
  | reload
  | switch_tabs

type Steps = List<Step> where it.size <= 10

// `current` is what she's working on, and `left` is the work that she has gone on from.
type Work { made: Set<Text> = Set(), current: Text = "", left: Set<Text> = Set() }

fn Work.leave(edit self) {
  if @made.has(@current) { @left.add(copy @current) }
}

fn name_of_sheet(tab: BrowserTab) -> Text { numbers(tab, "A1")[0] }

fn take_step(tab: BrowserTab, edit work: Work, step: Step) {
  (before, was_on_link) = (name_of_sheet(tab), tab.address().contains("sheet="))
  match step {
    :type_in => {
      voltage = "{work.made.size + 1}"
      set(tab, "A1", voltage)
      work.made.add(voltage)
    }
    :open_example => choose(tab, "Examples", "Small enough to check")
    :open_new => choose(tab, "New", "9 × 7 cells")
    :open_earlier => choose(tab, "Earlier", earlier_sheets(tab).first() else return)
    :undo => tab.press_in(css("#board"), "ctrl+z")
    :redo => tab.press_in(css("#board"), "ctrl+shift+z")
    :open_link => return tab.visit("/#sheet=2x1_-8x1_x1")
    :reload => return tab.reload()
    :switch_tabs => return
  }

  if name_of_sheet(tab) == before { return }
  if was_on_link or step is :open_example | :open_new | :open_earlier { work.leave() }
  work.current = name_of_sheet(tab)
}

test "every sheet that was made can be opened again, unless it was changed or undone" (
  steps: Steps,
) {
  set_time_limit(5m)

  // The first example is large, and so it's slow to test with.
  var tab = open_page("/?sheet=2x1_x2"), work = Work {}
  take_step(tab, edit work, :type_in)
  var other = open_page()
  for step in steps {
    if step is :switch_tabs { (tab, other) = (other, tab) }
    take_step(tab, edit work, step)
  }

  for later in [open_after_crash(tab), open_page()] {
    expect name_of_sheet(later) == work.current
    found = earlier_sheets(later).map(label => {
      choose(later, "Earlier", label)
      name_of_sheet(later)
    })

    for sheet in work.left { expect found.has(sheet) }
  }
}
