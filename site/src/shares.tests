import random
import ./landscapes { Landscape, Terrain, largest, worst_imbalance }
import ./names { unnamed }
import ./pictures { named_at_random, named_of, sheet_of }
import ./solver { Solver, solved_field }
import ./wiring { Wiring }

fn shares_at(cell: Size, rows: [Str]) -> List<Text> {
  wiring = Wiring(sheet_of(rows))
  shares_of(electrodes_of(unnamed(wiring.sheet)), Solver(wiring).weights(wiring, cell))
    .map(share => "{share.fraction.to_fixed(2)} gives {share.volts().to_fixed(1)}")
}

test "the nearer plate has the larger share" {
  expect shares_at(1, ["100 . . . -20", "100 . . . -20"]) == ["0.75 gives 75.0", "0.25 gives -5.0"]
}

test "plates that are apart are counted apart, and one that's walled off gives nothing" {
  expect shares_at(1, ["8 . 8 I 6"]) == ["0.50 gives 4.0", "0.50 gives 4.0", "0.00 gives 0.0"]
}

test "a typed cell owes everything to its own electrode" {
  expect shares_at(2, ["8 . 3"]) == ["0.00 gives 0.0", "1.00 gives 3.0"]
}

test "only a rectangle is named as a range" {
  sheet = sheet_of(["1 1 . 2 .", "1 1 . 2 2", ". 3 . . .", "3 3 3 . 4"])
  expect electrodes_of(unnamed(sheet)).map(electrode => electrode.name(sheet.shape))
    == ["A1:B2", "D1 and 2 more", "B3 and 3 more", "E4"]
}

test "named cells make an electrode for each name and voltage, and part the unnamed ones" {
  named = named_of(["1 1 1 1 M", "2 . 1 . 1"], [("B1", "a"), ("A2", "a"), ("E1:E2", "a")])
  expect electrodes_of(named).map(it => it.name(named.sheet.shape))
    == ["A1", "a", "C1 and 2 more", "a"]
  expect electrodes_of(named).flat_map(it => it.cells) == [0, 1, 9, 2, 3, 7, 5]
}

// The same sheet, with one electrode at 10,000 V and all the others at zero.
fn with_only(electrode: Electrode, sheet: Sheet) -> Sheet {
  var cells: List<Content> = sheet.cells.map(content => if content is :typed(_) {
    :typed(Voltage { hundredths: 0 })
  } else {
    content
  })

  for cell in electrode.cells { cells[cell] = :typed(Voltage { hundredths: 1_000_000 }) }
  Sheet.of(sheet.shape, cells) else panic("there's a content for each cell")
}

fn expect_true_shares(named: NamedSheet, seed: u32) {
  var rng = random.new(seed)
  sheet = named.sheet
  wiring = Wiring(sheet)
  (solver, solved, electrodes) = (Solver(wiring), solved_field(wiring), electrodes_of(named))
  expect electrodes.map(electrode => electrode.cells[0]).is_sorted()
  chosen = rng.below(electrodes.size)
  alone = solved_field(Wiring(with_only(electrodes[chosen], sheet)))
  expect worst_imbalance(solved) < 2.0 and worst_imbalance(alone) < 2.0

  // The electrode's neighbors are tried as well, since far from it its share may be next to
  // nothing.
  nearby = sheet.shape.neighbors(electrodes[chosen].cells[0])
  for cell in nearby + List.filled_by(12, _ => Size(rng.below(sheet.cells.size))) {
    volts = solved.volts_at(cell) else continue
    shares = shares_of(electrodes, solver.weights(wiring, cell))
    expect shares.all(share => share.fraction >= 0.0)
    expect shares.sum(share => share.fraction).is_near(1.0, 1e-9)
    expect (shares.sum(share => share.volts()) - volts).abs() < 1e-5
    expect alone.volts_at(cell) is some(part)
      and (shares[chosen].fraction - part / 10_000.0).abs() < 1e-9
  }
}

test "shares make a whole, and each is what its electrode alone would give" (landscape: Landscape) {
  set_time_limit(120s)
  expect_true_shares(unnamed(landscape.sheet()), landscape.seed)
}

test "the shares are true however the cells are named" (landscape: Landscape) {
  set_time_limit(120s)
  expect_true_shares(named_at_random(landscape.sheet(), landscape.seed), landscape.seed)
}

test "the shares are true on the largest sheets" {
  set_time_limit(120s)
  seed: u32 = each(1, 2, 3)
  expect_true_shares(unnamed(largest(each(Terrain.all), seed)), seed)
}
