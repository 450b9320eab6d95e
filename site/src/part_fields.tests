import ./addresses { cell_name }
import ./landscapes { Landscape }
import ./names { NamedSheet }
import ./pictures { named_at_random, named_of }
import ./solver { settled_field }
import ./wiring { Wiring }

fn rows_of(named: NamedSheet) -> List<Text> {
  fields_at_parts(settled_field(Wiring(named.sheet)), named.names).map(row => match row.peak {
    some(peak) =>
      "{row.name.text} {peak.figure.text()} {cell_name(named.sheet.shape.cell(peak.at))}"
    none => "{row.name.text} dash"
  })
}

test "a step counts up or down, but not to another typed cell or to metal" {
  named = named_of(["100 0 . 10 M . 16"], [("A1", "top"), ("B1", "low"), ("D1:E1", "mid")])
  expect rows_of(named) == ["low 5.00 C1", "mid 5.00 C1", "top dash"]
}

test "of steps that round alike, the first blank cell is named, though a later one is steeper" {
  // The steps are 0.01 / 4 V at B1 and 0.01 / 3 V at G1.
  named = named_of(["200 . . . 200.01 200 . . 200.01"], [("A1", "a"), ("F1", "a")])
  expect rows_of(named) == ["a 0.003 B1"]
}

test "reading order goes by the blank cell, and not by the part's" {
  expect rows_of(named_of(["9 I .", ". I 9"], [("A1:C2", "a")])) == ["a 0.000 C1"]
}

fn ratio_text(over: Int, under: Int) -> Text? {
  [a, b] = [over, under].map(digits => Peak { figure: Figure { digits, places: 2 }, at: 0 })
    else panic("there are two")
  ratio_of(a, b)?.text()
}

expect ratio_text(201, 200) == "1.01"
  and ratio_text(1, 8) == "0.13"
  and ratio_text(1, 201) == "0.00"

expect ratio_text(0, 7) == "0.00" and ratio_text(7, 0) is none

// It looks at every pair of cells, and takes the rows out one at a time.
fn slow_rows(field: Field, names: [Name?]) -> List<PartField> {
  width = field.wiring.sheet.shape.width
  var rows = List<PartField>()
  for name in names.filter_map(name => name) {
    if not rows.any(row => row.name == name) { rows.push(PartField { name, peak: none }) }
  }

  for air, content in field.wiring.sheet.cells {
    if content is not :blank { continue }
    for cell, name in names {
      if (cell / width - air / width).abs() + (cell % width - air % width).abs() != 1 { continue }
      fall = Int(field.reading(air) else continue) - (field.reading(cell) else continue)
      figure = Figure.nearest(fall.abs(), places_for(field.span, :panel))
      for edit row in rows {
        if name == row.name and figure.digits > (row.peak?.figure.digits else -1) {
          row.peak = Peak { figure, at: air }
        }
      }
    }
  }

  var ordered = List<PartField>()
  while rows.map(row => row.peak?.figure.digits else -1).max() is some(most) {
    at = rows.find_where(row => (row.peak?.figure.digits else -1) == most) else panic("one has it")
    ordered.push(rows.remove(at))
  }

  ordered
}

test "the rows match a slow model" (landscape: Landscape) {
  set_time_limit(120s)
  named = named_at_random(landscape.sheet(), landscape.seed)
  field = settled_field(Wiring(named.sheet))
  expect fields_at_parts(field, named.names) == slow_rows(field, named.names)
}
