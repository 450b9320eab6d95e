// Links, which have a whole sheet in their address.
import browser
import router
import widgets/toasts
import ./names { NamedSheet }
import ./sheet_code { code_for, read_code }

pub live code = code_in_address()

// The sheet in this tab's address. It leaves the saved one alone, until it's changed.
pub live sheet: NamedSheet? = read_code(@code else "")

// Older links have their sheet in the query.
fn code_in_address() -> Text? {
  fragment = router.fragment()
  if fragment.strip_prefix("sheet=") is some(found) { found } else { router.query("sheet") }
}

// Says so if the link is damaged, or shows something other than the person's own sheet.
pub fn announce(own: NamedSheet?) {
  if @code is not none and @sheet is none {
    toasts.show("This link is damaged, so its sheet can't be opened.", kind: :error)
  } else if @sheet is not none and own is not none and @sheet != own {
    toasts.show("This sheet came from a link. If you change it, your own is kept under Earlier.")
  }
}

// Takes the link out of the address, so that a reload doesn't bring its sheet back.
pub fn forget() {
  if @code is not none { router.replace("?") }
}

pub action copy_link(named: NamedSheet) {
  skip if running

  // A browser doesn't send what follows the #, so no host can refuse it for its length.
  (path, _) = Window.address().cut('#').0.cut('?')
  if await Clipboard.write("{window.origin}{path}#sheet={code_for(named)}") {
    toasts.show("A link to this sheet was copied.", kind: :success)
  } else {
    toasts.show("This browser wouldn't copy the link.", kind: :error)
  }
}
