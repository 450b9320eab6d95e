// Copies and pastes cells, in the form that spreadsheets use.
import extra/data_table/cells { Block, Cell }
import extra/data_table/clipboard_text
import ./addresses { cell_name }
import ./sheet { Content, Sheet }

// It's what was put in the cells, so a blank one is copied as blank and not as its number.
pub fn copied(sheet: Sheet, block: Block) -> Text {
  rows = List.filled_by(block.bottom - block.top + 1, down => {
    first = sheet.shape.index(Cell { line: block.top + down, column: block.left })
    sheet.cells[first..first + block.right - block.left + 1].map(content => content.entry())
  })

  clipboard_text.write(rows)
}

pub type Refusal = too_large | unreadable(cell_name: Text)

// One value fills the block, and more go in from its corner. It's all pasted, or none of it is.
pub fn pasted(take sheet: Sheet, block: Block, text: Str) -> Sheet {
  // That's all that the browser gives for a picture or a file. A copied blank cell has some text.
  if text.is_empty() { return sheet }

  lines: List<Size> = List.filled_by(sheet.shape.height - block.top, down => block.top + down)
  (height, width) = (block.bottom - block.top + 1, block.right - block.left + 1)
  rows = cells.paste(
    clipboard_text.read(text),
    lines,
    sheet.shape.width - block.left,
    height,
    width,
  ) else fail Refusal.too_large
  for row in rows {
    for across, entry in row.texts {
      cell = Cell { line: row.row, column: block.left + across }
      sheet.fill(
        Block.between(cell, cell),
        Content.read(entry) else fail Refusal.unreadable(cell_name(cell)),
      )
    }
  }

  sheet
}
