import random
import ./pictures { Doodle, sheet_of, swept_to_rest }
import ./solver { solved_field }
import ./wiring { Wiring }

fn labels(field: Field, decimals: Decimals) -> Text {
  List.filled_by(field.wiring.leaders.size, cell => label_of(field, cell, decimals)).join(" ")
}

fn row_swept_to_rest(row: Str) -> Text { labels(swept_to_rest([row]), :auto) }

test row_swept_to_rest {
  "120.5 . 120.9"    => "120.5 120.7 120.9"
  "12.25 . M"        => "12.25 12.25 12.25"
  "-120.9 . -120.5"  => "−120.9 −120.7 −120.5"
  ". 0.01 . 10000"   => "0.01 0.01 5000.01 10000"
  "0 . . 1"          => "0 0.333 0.667 1"
  "0 . . 10"         => "0 3.33 6.67 10"
  "0 . . 100"        => "0 33.3 66.7 100"
  "0 . . -101"       => "0 −34 −67 −101"
  "0 . 60.25 . 200"  => "0 30.13 60.25 130.13 200"
  "0 . 60 . 200"     => "0 30 60 130 200"
  "-0.04 . 0 I 100"  => "−0.04 −0.02 0  100"
  "-50 0 . -0.02 50" => "−50 0 −0.01 −0.02 50"
  "-50 0 . . -0.01"  => "−50 0 0.00 −0.01 −0.01"
  "5 I . M"          => "5  ? ?"
}

fn row_solved_without_sweeps(row: Str, decimals: Decimals) -> Text {
  labels(solved_field(Wiring(sheet_of([row]))), decimals)
}

test row_solved_without_sweeps {
  "-5 . 0 . 5", :zero          => "−5 −3 0 3 5"
  "-1 . . . . 1", :zero        => "−1 −1 0 0 1 1"
  "90.5 . M M . 10 I .", :two  => "90.5 70.38 50.25 50.25 30.13 10  ?"
  "90.5 . M M . 10 I .", :zero => "90.5 70 50 50 30 10  ?"
  "0 . 1000", :two             => "0 500.00 1000"
  "-0.08 . 0", :one            => "−0.08 0.0 0"
}

test "just the cells that would be rounded past a typed voltage get more decimals" {
  expect row_solved_without_sweeps("120.5 . 120.9", :zero) == "120.5 120.7 120.9"
  expect row_solved_without_sweeps("-120.5 . -120.9", :zero) == "−120.5 −120.7 −120.9"
  expect row_solved_without_sweeps("0.25 . . . . 1.25", :zero) == "0.25 0.5 1 1 1 1.25"
  expect row_solved_without_sweeps("12.25 . M", each(Decimals.zero, :one)) == "12.25 12.25 12.25"

  // This one is neither the lowest nor the highest.
  expect row_solved_without_sweeps("0 . 100.6 I 50.25 I 0 . 100", :zero)
    == "0 50.3 100.6  50.25  0 50 100"
}

type Volts = Decimal(9)

fn read_back(text: Str) -> Int {
  (Volts.read(text.replace("−", "-")) else panic("a figure is a number")).units
}

test "no figure reads as lower or higher than every typed voltage" (
  doodle: Doodle,
  decimals: Decimals,
) {
  var field = Field(doodle.sheet())
  typed = field.wiring.sheet.cells.filter_map(content => content.nanovolts())
  for _ in 0..4 {
    for cell in 0..field.wiring.leaders.size {
      shown = [
        figure_in(field, cell, :grid(decimals)),
        figure_in(field, cell, :panel),
        next_figure_in(field, cell),
      ]
      for text in shown.filter_map(figure => figure).map(figure => figure.text()) {
        expect typed.any(low => low <= read_back(text))
          and typed.any(high => read_back(text) <= high)
      }
    }

    field.sweep()
  }
}

test "the panel has one more decimal than the grid" {
  field = Field(sheet_of(["120.5 . 120.9"]))
  expect figure_in(field, 1, :panel)?.text() == "120.50"
  expect next_figure_in(field, 1)?.text() == "120.70"
}

// The averages with nothing dropped. Each sweep counts in parts that are twelve times as small.
fn exact_sweep(field: Field, parts: [Int]) -> List<Int> {
  sheet = field.wiring.sheet
  List.filled_by(parts.size, cell => {
    around = if sheet.cells[cell] is :blank { sheet.shape.neighbors(cell) } else { [cell] }
    around.sum(other => parts[other]) * 12 / around.size
  })
}

fn expect_rounded(figure: Figure?, parts: Int, parts_in_volt: Int) {
  Figure { digits, places } = figure else panic("the cell has a number")
  size =
    (2 * parts.abs() * [1, 10, 100, 1000, 10_000][places] + parts_in_volt) / (2 * parts_in_volt)
  expect digits == if parts < 0 { -size } else { size }
}

// Quarters of a volt often give exact halves. In so few sweeps, nothing else comes as near to one.
test "through the first sweeps, every figure is the exact average, with halves away from zero" (
  seed: u32,
) {
  var rng = random.new(seed)
  for _ in 0..20 {
    var entries = List.filled(12, Text("."))
    entries[rng.below(4)] = "{F64(1 + rng.below(160)) / 4.0}"
    entries[4 + rng.below(4)] = "{F64(rng.below(320) - 160) / 4.0}"
    entries[8 + rng.below(4)] = "{F64(-rng.below(160)) / 4.0}"
    rows = entries.chunks(4).map(row => row.join(" "))
    var field = Field(sheet_of(rows.map(row => row[..])))
    var parts = field.wiring.sheet.cells.map(content => (content.nanovolts() else 0) / 250_000_000)
    var parts_in_volt = 4
    for _ in 0..4 {
      (parts, parts_in_volt) = (exact_sweep(field, parts), parts_in_volt * 12)
      for cell, exact in parts {
        expect_rounded(next_figure_in(field, cell), exact, parts_in_volt)
      }

      field.sweep()
      for cell, exact in parts {
        for room in Decimals.all.map(decimals => Room.grid(decimals)) + [Room.panel] {
          expect_rounded(figure_in(field, cell, room), exact, parts_in_volt)
        }
      }
    }
  }
}
