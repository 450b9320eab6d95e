// The sheets that someone made before she went on to another. Undo can bring one back too, but only
// in the same tab, and only until it's reloaded.
import json { Json }
import storage
import ./scenes { Scene }
import ./sheet { Sheet }
import ./sheet_code { read_code }

// Nothing is ever taken out, so a sheet keeps its number.
data Kept { codes: List<Text> = [] }
Kept is Json

live kept = storage.slot("earlier sheets", Kept {})

pub live sheets: List<Sheet> = @kept.value.codes.filter_map(read_code)

// Returns false if the browser wouldn't save it.
pub fn keep(code: Str) -> Bool {
  if not is_someones_work(code) { return true }
  @kept.change(it => if not it.codes.has(code) { it.codes.push(code) })
  not @kept.has_failed
}

// A code that can't be read is kept too, since another version of the page may have written it.
fn is_someones_work(code: Str) -> Bool {
  sheet = read_code(code) else return not code.is_empty()
  sheet != Sheet(sheet.shape) and Scene.all.all(scene => scene.sheet() != sheet)
}
