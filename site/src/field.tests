import ./pictures { settled, sheet_of }
import ./volts { figure }

// The numbers in rows, with a dash for a cell that has none.
fn Field.shown(self) -> List<Text> {
  figures = List.filled_by(@values.size, cell => if @reading(cell) is some(value) {
    figure(to_volts(value), 1)
  } else {
    "-"
  })

  figures.chunks(@wiring.sheet.shape.width).map(row => row.join(" "))
}

test "a sweep averages the numbers that were there before it" {
  var field = Field(sheet_of(["100 . . . 0"]))
  expect field.next_change() == 50_000_000_000
  field.sweep()
  expect field.shown() == ["100.0 50.0 0.0 0.0 0.0"]
  field.sweep()
  expect field.shown() == ["100.0 50.0 25.0 0.0 0.0"]
  expect field.sweeps == 2
}

test "a row settles to a straight slope" {
  field = settled(["100 . . . 0"])
  expect field.shown() == ["100.0 75.0 50.0 25.0 0.0"]
  expect field.next_change() == 0
}

test "the field steps over a piece of metal" {
  expect settled(["100 . M M M . 0"]).shown() == ["100.0 75.0 50.0 50.0 50.0 25.0 0.0"]
}

test "two pieces of metal have a voltage each" {
  expect settled(["100 M . M M 0"]).shown() == ["100.0 75.0 50.0 25.0 25.0 0.0"]
}

test "insulators and undetermined cells have no number" {
  expect settled(["-8 . I . M"]).shown() == ["−8.0 −8.0 - - -"]
}

test "cells start at the typed voltage nearest zero, when zero is out of range" {
  expect Field(sheet_of(["20 . 60"])).shown() == ["20.0 20.0 60.0"]
  expect Field(sheet_of(["-20 . 60"])).shown() == ["−20.0 0.0 60.0"]
}

test "an edit keeps the numbers that are showing, within the new range" {
  field = settled(["100 . . . 0"]).carried_to(sheet_of(["60 . . . 0"]))
  expect field.shown() == ["60.0 60.0 50.0 25.0 0.0"]
  expect field.sweeps == 0
  expect field.carried_to(sheet_of(["60", ".", "0"])).shown() == ["60.0", "0.0", "0.0"]
}

test "the largest voltages don't overflow" {
  expect settled(["10000 M M -10000", "10000 M M -10000"]).shown()[0] == "10000.0 0.0 0.0 −10000.0"
}
