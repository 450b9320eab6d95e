// The names on a sheet's cells. They're kept beside the Sheet, since no number depends on them.
import unicode
import extra/data_table/cells { Block }
import ./sheet { Content, Sheet }

pub const max_characters = 20

pub type Name { pub readonly text: Text }

// It's none if the entry is empty or too long. A letter with its accents is one character.
pub fn Name.read(entry: Str) -> Name? {
  text = unicode.trim(entry)
  if 1 <= unicode.grapheme_count(text) <= max_characters { Name { text } } else { none }
}

pub fn is_conductor(content: Content) -> Bool { content is :typed(_) | :metal }

// All that's saved, linked and undone. `names` has each cell's name, and a part is all the cells
// that have the same one. `baseline` is the part that was chosen to compare the others with.
pub type NamedSheet {
  pub readonly sheet: Sheet,
  pub readonly names: List<Name?>,
  pub readonly baseline: Name? = none,
}
  claim @names.size == @sheet.cells.size
  claim every cell, name in @names { name is none or @sheet.cells[cell] is :typed(_) | :metal }
  claim @baseline is none or @names.has(@baseline)

// Drops the names of cells that can't have one, and a baseline that no cell is then named for.
pub fn NamedSheet.new(take sheet: Sheet, names: [Name?], take baseline: Name?) -> NamedSheet {
  require names.size == sheet.cells.size
  claim result.sheet == sheet
  claim every cell, name in result.names {
    name == if sheet.cells[cell] is :typed(_) | :metal { names[cell] } else { none }
  }

  claim result.baseline == if result.names.has(baseline) { baseline } else { none }

  kept: List<Name?> = List.filled_by(names.size, cell => if is_conductor(sheet.cells[cell]) {
    names[cell]
  } else {
    none
  })

  is_there = kept.has(baseline)
  NamedSheet { sheet, names: kept, baseline: if is_there { baseline } else { none } }
}

pub fn unnamed(take sheet: Sheet) -> NamedSheet {
  names: List<Name?> = List.filled(sheet.cells.size, none)
  NamedSheet { sheet, names }
}

pub fn NamedSheet.has_parts(self) -> Bool { @names.any(name => name is not none) }

// Whether one name's first cell comes before any of another's, so that the two also differ.
pub spec fn is_met_before(a: Name, b: Name, names: [Name?]) -> Bool {
  any cell in 0..names.size {
    names[cell] == a and every earlier in 0..=cell { names[earlier] != b }
  }
}

// Each name once, in order of its first cell.
pub fn parts_in(names: [Name?]) -> List<Name> {
  claim every name in result { names.has(name) }
  claim every name in names {
    if name is some(part) { result.has(part) }
  }

  claim every later in 0..result.size {
    every earlier in 0..later { is_met_before(result[earlier], result[later], names) }
  }

  var parts = List<Name>()
  for cell, name in names {
    invariant every part in parts { names[..cell].has(part) }

    if name is some(part) and not parts.has(part) { parts.push(part) }
  }

  parts
}

// The same names, once the cells have been edited.
pub fn NamedSheet.with_sheet(self, take sheet: Sheet) -> NamedSheet {
  require sheet.shape == @sheet.shape
  claim result.sheet == sheet
  claim every cell, name in result.names {
    name == if sheet.cells[cell] is :typed(_) | :metal { @names[cell] } else { none }
  }

  claim result.baseline == if result.names.has(@baseline) { @baseline } else { none }

  NamedSheet(sheet, @names, @baseline)
}

pub fn NamedSheet.with_baseline(self, take baseline: Name?) -> NamedSheet {
  claim result.sheet == @sheet and result.names == @names
  claim result.baseline == if @names.has(baseline) { baseline } else { none }

  NamedSheet(@sheet, @names, baseline)
}

// The typed and metal cells in a block.
pub fn conductors_in(sheet: Sheet, block: Block) -> List<Size> {
  var found = List<Size>()
  for cell, content in sheet.cells {
    if is_conductor(content) and block.has(sheet.shape.cell(cell)) { found.push(cell) }
  }

  found
}

pub type Refusal = too_long | nothing_to_name

// Names a block's typed and metal cells. An empty entry removes their names.
pub fn NamedSheet.with_name(self, block: Block, entry: Str) -> NamedSheet {
  spec can_take_it = any cell, content in @sheet.cells {
    content is :typed(_) | :metal and block.has(@sheet.shape.cell(cell))
  }

  claim succeeds
    == (can_take_it and (unicode.trim(entry).is_empty() or Name.read(entry) is not none))
  claim if succeeds {
    result.sheet == @sheet
      and result.baseline == (if result.names.has(@baseline) { @baseline } else { none })
      and every cell, name in result.names {
        is_taken = @sheet.cells[cell] is :typed(_) | :metal and block.has(@sheet.shape.cell(cell))
        name == if is_taken { Name.read(entry) } else { @names[cell] }
      }
  }

  if conductors_in(@sheet, block).is_empty() { fail Refusal.nothing_to_name }
  name = Name.read(entry)
  if name is none and not unicode.trim(entry).is_empty() { fail Refusal.too_long }
  names: List<Name?> = List.filled_by(@names.size, cell => if block.has(@sheet.shape.cell(cell)) {
    name
  } else {
    @names[cell]
  })

  NamedSheet(copy @sheet, names, @baseline)
}
