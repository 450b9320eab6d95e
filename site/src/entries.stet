// What Enter, Escape and leaving do in the three text fields. They differ in just these ways:
// - In the range field, Enter does no more than leaving, and Escape does nothing. Its draft also
//   gives way to any other choice of cells.
// - Enter in an untouched Name field sets what it shows, which is empty where names differ. In the
//   others it sets nothing.
// - Each has its own words for an entry that's dropped.
import browser
import widgets/toasts
import ./drafts { Refused, TextField }
import ./editing
import ./naming
import ./selection

pub fn text_in(field: TextField) -> Text {
  drafts.typed_in(field) else match field {
    :range => selection.entry
    :voltage => editing.entry
    :name => naming.entry
  }
}

fn set(field: TextField, entry: Str) {
  match field {
    :range => selection.set_entry(entry)
    :voltage => editing.set_entry(entry)
    :name => naming.set_entry(entry)
  }
}

// As in a spreadsheet, typing on the grid replaces what was there.
pub fn begin_voltage(first: Str) {
  drafts.apply(:voltage, :write(first))
  Window.focus("entry")
}

// An entry that's refused stays in the field, to be mended.
pub fn submit(field: TextField) {
  if drafts.typed_in(field) is not none or field is :name {
    set(field, text_in(field)) catch Refused(refused) {
      return drafts.mark_refused(field, refused.reason)
    }
  }

  return_to_grid(field)
}

// Drops the draft, as Escape does.
pub fn return_to_grid(field: TextField) {
  drafts.drop(field)
  Window.focus("board")
}

// The person has gone elsewhere, and the selection may be about to change under the draft.
pub fn leave(field: TextField) {
  typed = drafts.typed_in(field)
  drafts.drop(field)
  entry = typed else return
  set(field, entry) catch Refused(refused) {
    toasts.show(notice_for(field, entry, refused.reason), kind: :warning)
  }
}

fn notice_for(field: TextField, entry: Str, reason: Str) -> Text {
  match field {
    :range => reason
    :voltage => "“{entry}” wasn't set. {reason}"
    :name => "Nothing was named. {reason}"
  }
}

// A press on the grid chooses cells before a field hears that it's been left. And a finger's drag
// doesn't move the focus at all, so the field would keep the keys.
pub fn leave_for_grid() {
  for field in TextField.all {
    if field is :range { drafts.drop(field) } else { leave(field) }
  }

  document.active_element?.as<HTMLInputElement>()?.blur()
}
