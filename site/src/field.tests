import ./figures { Figure }
import ./pictures { Doodle, sheet_of, swept_to_rest }

// The numbers in rows, with a dash for a cell that has none.
fn Field.shown(self) -> List<Text> {
  figures = List.filled_by(@values.size, cell => if @reading(cell) is some(value) {
    Figure.nearest(value, 1).text()
  } else {
    "-"
  })

  figures.chunks(@wiring.sheet.shape.width).map(row => row.join(" "))
}

test "a sweep averages the numbers that were there before it" {
  var field = Field(sheet_of(["100 . . . 0"]))
  expect field.next_change() == 50_000_000_000
  field.sweep()
  expect field.shown() == ["100.0 50.0 0.0 0.0 0.0"]
  field.sweep()
  expect field.shown() == ["100.0 50.0 25.0 0.0 0.0"]
  expect field.sweeps == 2
}

test "a row settles to a straight slope" {
  field = swept_to_rest(["100 . . . 0"])
  expect field.shown() == ["100.0 75.0 50.0 25.0 0.0"]
  expect field.next_change() == 0
}

test "the field steps over a piece of metal" {
  expect swept_to_rest(["100 . M M M . 0"]).shown() == ["100.0 75.0 50.0 50.0 50.0 25.0 0.0"]
}

test "two pieces of metal have a voltage each" {
  expect swept_to_rest(["100 M . M M 0"]).shown() == ["100.0 75.0 50.0 25.0 25.0 0.0"]
}

test "insulators and undetermined cells have no number" {
  expect swept_to_rest(["-8 . I . M"]).shown() == ["−8.0 −8.0 - - -"]
}

test "cells start at the typed voltage nearest zero, when zero is out of range" {
  expect Field(sheet_of(["20 . 60"])).shown() == ["20.0 20.0 60.0"]
  expect Field(sheet_of(["-20 . 60"])).shown() == ["−20.0 0.0 60.0"]
}

test "an edit keeps the numbers that are showing, within the new range" {
  field = swept_to_rest(["100 . . . 0"]).carried_to(sheet_of(["60 . . . 0"]))
  expect field.shown() == ["60.0 60.0 50.0 25.0 0.0"]
  expect field.sweeps == 0
  expect field.carried_to(sheet_of(["60", ".", "0"])).shown() == ["60.0", "0.0", "0.0"]
}

test "the largest voltages don't overflow" {
  expect swept_to_rest(["10000 M M -10000", "10000 M M -10000"]).shown()[0]
    == "10000.0 0.0 0.0 −10000.0"
}

// This finds a piece and its neighbors in its own slow way, so that it shares no slip with Wiring.
fn piece_round(sheet: Sheet, start: Size) -> List<Size> {
  var piece: List<Size> = [start], done = 0
  while done < piece.size {
    for other in beside(sheet, piece[done]) {
      if sheet.cells[other] is :metal and not piece.has(other) { piece.push(other) }
    }

    done += 1
  }

  piece
}

fn beside(sheet: Sheet, cell: Size) -> List<Size> {
  [(1, 0), (-1, 0), (0, 1), (0, -1)].filter_map(
    ((across, down)) => sheet.shape.offset(cell, across, down)
  )
}

test "once settled, as much field leaves each piece of metal as enters it" (doodle: Doodle) {
  sheet = doodle.sheet()
  var field = Field(sheet)
  while field.sweep() {}
  for cell, content in sheet.cells {
    if content is not :metal { continue }
    own = field.reading(cell) else continue
    steps = piece_round(sheet, cell)
      .flat_map(member => beside(sheet, member))
      .filter_map(other => field.reading(other))
      .map(value => Int(value) - own)
    expect steps.sum().abs() < steps.size
  }
}
