// The sheets that someone made before she went on to another. Undo can bring one back too, but only
// in the same tab, and only until it's reloaded.
import json { Json }
import storage
import ./names { NamedSheet, unnamed }
import ./scenes { Scene }
import ./sheet { Sheet }
import ./sheet_code { code_for, code_for_names, read_code }
import ./workspace

// Nothing is ever taken out, so a sheet keeps its number.
data Kept { codes: List<Text> = [] }
Kept is Json

live kept = storage.slot("earlier sheets", Kept {}, area: :unsent)

// The list of the page's older builds, which this one reads and never writes.
live older = storage.slot("earlier sheets", Kept {})

// What those had saved when this build first did, copied to where it outlasts a crash.
data Inherited { sheet_code: Text = "", codes: List<Text> = [] }
Inherited is Json

live inherited = storage.slot("inherited", Inherited {}, area: :unsent, shows_notice: false)

// A sheet that an older build has saved since then, in a tab that was left open.
live strays: List<Text> = [workspace.older_code].filter(
  code => code != @inherited.value.sheet_code and is_someones_work(code)
)

// An older build's sheets come first, so they have the numbers that it gave them.
live codes = Set.of(@inherited.value.codes + @older.value.codes + @kept.value.codes + @strays)

pub live sheets: List<NamedSheet> = @codes.keys().filter_map(read_code)

// If there's no room for the copy, the originals are still listed.
pub fn inherit(sheet_code: Str) {
  @inherited.set(Inherited { sheet_code, codes: @older.value.codes })
}

// Returns false if the browser wouldn't save it.
pub fn keep(code: Str) -> Bool {
  if not is_someones_work(code) { return true }

  // A stray is kept first, or it would lose its number.
  added = @strays + [Text(code)]
  @kept.change(it => it.codes = Set.of(it.codes + added).into_list())
  not @kept.has_failed
}

// A code that can't be read is kept too, since another version of the page may have written it.
fn is_someones_work(code: Str) -> Bool {
  named = read_code(code) else return not code.is_empty()
  named.sheet != Sheet(named.sheet.shape) and not example_codes.has(code)
}

// Older builds saved an unchanged example without names.
const example_codes: List<Text> =
  Scene.all.flat_map(scene => [scene.named(), unnamed(scene.sheet())].map(code_for))

// An example that has had all its names removed is someone's work. Its code spells out that it has
// none, to tell it from one that an older build saved.
pub fn code_to_save(named: NamedSheet) -> Text {
  code = code_for(named)
  if example_codes.has(code) and not named.has_parts() {
    code + code_for_names(named)
  } else {
    code
  }
}
