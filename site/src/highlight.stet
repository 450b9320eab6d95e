// Text that's highlighted on the page. It's a port so that the tests that don't need a real browser
// can do without one.
import browser

pub port Highlight {
  is_showing() -> Bool
  remove()
}

pub data BrowserHighlight {}

pub BrowserHighlight is Highlight {
  // Text that's selected in a field doesn't count, as the page's selection is then collapsed.
  fn is_showing(self) -> Bool { document.get_selection()?.is_collapsed == false }

  fn remove(self) {
    if @is_showing() { document.get_selection()?.remove_all_ranges() }
  }
}
