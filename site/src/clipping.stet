// Copies and pastes cells, in the form that spreadsheets use.
import extra/data_table/cells { Block, Cell, Pasted }
import extra/data_table/clipboard_text
import ./addresses { cell_name }
import ./shape { Shape }
import ./sheet { Content, Sheet }

// It's what was put in the cells, so a blank one is copied as blank and not as its number.
pub fn copied(sheet: Sheet, block: Block) -> Text {
  rows = List.filled_by(block.bottom - block.top + 1, down => {
    first = sheet.shape.index(Cell { line: block.top + down, column: block.left })
    sheet.cells[first..first + block.right - block.left + 1].map(content => content.entry())
  })

  clipboard_text.write(rows)
}

pub type Refusal = too_large | unreadable(cell_name: Text)

// One value fills the block, and more go in from its corner. It's all pasted, or none of it is.
pub fn pasted(take sheet: Sheet, block: Block, text: Str) -> Sheet {
  require is_on(block, sheet.shape)
  spec values = clipboard_text.read(text)
  claim if text.is_empty() {
    succeeds and result == old sheet
  } else {
    succeeds == (fits(values, block, (old sheet).shape) and is_readable(values))
      and if succeeds { is_pasted(old sheet, result, block, values) }
  }

  // That's all that the browser gives for a picture or a file. A copied blank cell has some text.
  if text.is_empty() { return sheet }

  with_values(sheet, block, clipboard_text.read(text))
}

fn is_on(block: Block, shape: Shape) -> Bool {
  block.bottom < shape.height and block.right < shape.width
}

spec fn fits(values: [List<Text>], block: Block, shape: Shape) -> Bool {
  block.top + values.size <= shape.height
    and every row in values { block.left + row.size <= shape.width }
}

spec fn is_readable(values: [List<Text>]) -> Bool {
  every row in values {
    every entry in row { Content.read(entry) is not none }
  }
}

// What's pasted into a cell, or none if it's left alone.
spec fn entry_for(cell: Cell, block: Block, values: [List<Text>]) -> Text? {
  if values.size == 1 and values[0].size == 1 {
    return if block.has(cell) { values[0][0] } else { none }
  }

  if cell.line < block.top or cell.column < block.left { return none }
  (try values.get(cell.line - block.top)).get(cell.column - block.left)
}

spec fn is_pasted(before: Sheet, after: Sheet, block: Block, values: [List<Text>]) -> Bool {
  after.shape == before.shape and every index, content in after.cells {
    match entry_for(before.shape.cell(index), block, values) {
      some(entry) => Content.read(entry) == content
      none => content == before.cells[index]
    }
  }
}

// The same, of a paste that has got as far as a line and a column.
spec fn is_pasted_up_to(
  line: Int,
  column: Int,
  before: Sheet,
  after: Sheet,
  block: Block,
  values: [List<Text>],
) -> Bool {
  after.shape == before.shape and every index, content in after.cells {
    cell = before.shape.cell(index)
    is_done = cell.line < line or (cell.line == line and cell.column < column)
    if is_done and entry_for(cell, block, values) is some(entry) {
      Content.read(entry) == content
    } else {
      content == before.cells[index]
    }
  }
}

fn with_values(take sheet: Sheet, block: Block, values: [List<Text>]) -> Sheet {
  require is_on(block, sheet.shape)
  claim succeeds == (fits(values, block, (old sheet).shape) and is_readable(values))
  claim if succeeds { is_pasted(old sheet, result, block, values) }

  rows = laid_out(sheet.shape, block, values) else fail Refusal.too_large
  for down, row in rows {
    invariant is_pasted_up_to(block.top + down, 0, old sheet, sheet, block, values)
    invariant is_readable(values[..min(down, values.size)])

    for across, entry in row.texts {
      invariant is_pasted_up_to(row.row, block.left + across, old sheet, sheet, block, values)
      invariant every at in 0..across { Content.read(row.texts[at]) is not none }

      cell = Cell { line: row.row, column: block.left + across }
      sheet.fill(
        Block.between(cell, cell),
        Content.read(entry) else fail Refusal.unreadable(cell_name(cell)),
      )
    }
  }

  sheet
}

fn laid_out(shape: Shape, block: Block, values: [List<Text>]) -> List<Pasted>? {
  require is_on(block, shape)
  claim (result is not none) == fits(values, block, shape)
  claim if result is some(rows) {
    every down, row in rows { row.row == block.top + down }
  }

  claim if result is some(rows) {
    if values.size == 1 and values[0].size == 1 {
      rows.size == block.bottom - block.top + 1 and every row in rows {
        row.texts.size == block.right - block.left + 1
          and every text in row.texts { text == values[0][0] }
      }
    } else {
      rows.size == values.size and every down, row in rows { row.texts == values[down] }
    }
  }

  lines: List<Size> = List.filled_by(shape.height - block.top, down => block.top + down)
  (height, width) = (block.bottom - block.top + 1, block.right - block.left + 1)
  cells.paste(values, lines, shape.width - block.left, height, width)
}
