// What's saved in the browser: the open sheet, and under Earlier those that someone made before she
// went on to another. Undo can bring one back too, but only in the same tab, and until a reload.
//
// No sheet is lost, because:
// - This build saves only in the area `:unsent`, which outlasts a crash.
// - The saved sheet is saved over only by an edit of it, or once Earlier has a copy.
// - Nothing is ever taken out of Earlier.
// - Older builds save in the ordinary area, which this one reads and never writes. Their sheet is
//   the saved one until this build first saves, and one that they save later is under Earlier.
import json { Json }
import storage
import ./names { NamedSheet, unnamed }
import ./scenes { Scene }
import ./sheet { Sheet }
import ./sheet_code { code_for, code_for_names, read_code }

data Kept { codes: List<Text> = [] }
Kept is Json

// What older builds had saved when this one first did, copied to where it outlasts a crash.
data Inherited { sheet_code: Text = "", codes: List<Text> = [] }
Inherited is Json

live own_sheet = storage.slot("sheet", "", area: :unsent, on.outside_change: @outside_changes += 1)
live own_earlier = storage.slot("earlier sheets", Kept {}, area: :unsent)

live older_sheet = storage.slot("sheet", "", on.outside_change: hear_older_build())
live older_earlier = storage.slot("earlier sheets", Kept {})
live inherited = storage.slot("inherited", Inherited {}, area: :unsent, shows_notice: false)

// How often the saved sheet has been changed by another tab, or by what a crash took coming back.
pub var outside_changes = 0

live has_saved = @own_sheet.found is not none
live sheet_code = @own_sheet.found else @older_sheet.value

pub live sheet: NamedSheet? = read_code(@sheet_code)

// The sheet that an older build has saved since this one first did, in a tab that was left open.
live strays: List<Text> = [@older_sheet.value].filter(
  code => @has_saved and code != @inherited.value.sheet_code and is_someones_work(code)
)

// An older build's sheets come first, so they have the numbers that it gave them.
live earlier_codes =
  Set.of(@inherited.value.codes + @older_earlier.value.codes + @own_earlier.value.codes + @strays)

pub live earlier: List<NamedSheet> = @earlier_codes.keys().filter_map(read_code)

// Unless `named` was made from the saved sheet, that's other work. Then it's kept first, and if
// there's no room for that, this saves nothing and returns false.
pub fn save(named: NamedSheet, continues_saved: Bool) -> Bool {
  if not continues_saved and not keep_under_earlier(@sheet_code) { return false }
  if not @has_saved { inherit() }
  @own_sheet.set(code_to_save(named))
  true
}

// Returns false if the browser wouldn't save it.
fn keep_under_earlier(code: Str) -> Bool {
  if not is_someones_work(code) { return true }

  // A stray is kept first, or it would lose its number.
  added = @strays + [Text(code)]
  @own_earlier.change(it => it.codes = Set.of(it.codes + added).into_list())
  not @own_earlier.has_failed
}

// If there's no room for the copy, the originals are still listed.
fn inherit() {
  @inherited.set(Inherited { sheet_code: @older_sheet.value, codes: @older_earlier.value.codes })
}

fn hear_older_build() {
  if not @has_saved { @outside_changes += 1 }
}

// A code that can't be read is kept too, since another version of the page may have written it.
fn is_someones_work(code: Str) -> Bool {
  named = read_code(code) else return not code.is_empty()
  named.sheet != Sheet(named.sheet.shape) and not example_codes.has(code)
}

// Older builds saved an unchanged example without names.
const example_codes: List<Text> =
  Scene.all.flat_map(scene => [scene.named(), unnamed(scene.sheet())].map(code_for))

// An example that has had all its names removed is someone's work. Its code spells out that it has
// none, to tell it from one that an older build saved.
fn code_to_save(named: NamedSheet) -> Text {
  code = code_for(named)
  if example_codes.has(code) and not named.has_parts() {
    code + code_for_names(named)
  } else {
    code
  }
}
