// The sheet that the page opens on.
import ./links
import ./names { NamedSheet }
import ./saving
import ./scenes { Scene }

pub fn first_sheet() -> NamedSheet { links.sheet else saving.sheet else Scene.lightning.named() }

pub fn opens_on_saved() -> Bool { links.sheet is none and saving.sheet is not none }
