import random
import ./landscapes { Landscape, Terrain, largest, worst_imbalance }
import ./pictures { sheet_of }
import ./sheet { Content }
import ./solver { Solver, solved_field }
import ./wiring { Wiring }

fn shares_at(cell: Size, rows: [Str]) -> List<Text> {
  wiring = Wiring(sheet_of(rows))
  shares_of(electrodes_of(wiring.sheet), Solver(wiring).weights(wiring, cell))
    .map(share => "{share.fraction.to_fixed(2)} gives {share.volts().to_fixed(1)}")
}

test "the nearer plate has the larger share" {
  expect shares_at(1, ["100 . . . -20", "100 . . . -20"]) == ["0.75 gives 75.0", "0.25 gives -5.0"]
}

test "plates that are apart are counted apart, and one that's walled off gives nothing" {
  expect shares_at(1, ["8 . 8 I 6"]) == ["0.50 gives 4.0", "0.50 gives 4.0", "0.00 gives 0.0"]
}

test "a typed cell owes everything to its own electrode" {
  expect shares_at(2, ["8 . 3"]) == ["0.00 gives 0.0", "1.00 gives 3.0"]
}

test "only a rectangle is named as a range" {
  sheet = sheet_of(["1 1 . 2 .", "1 1 . 2 2", ". 3 . . .", "3 3 3 . 4"])
  expect electrodes_of(sheet).map(electrode => electrode.name(sheet.shape))
    == ["A1:B2", "D1 and 2 more", "B3 and 3 more", "E4"]
}

// The same sheet, with one electrode at 10,000 V and all the others at zero.
fn with_only(electrode: Electrode, sheet: Sheet) -> Sheet {
  var cells: List<Content> = sheet.cells.map(content => if content is :typed(_) {
    :typed(Voltage { hundredths: 0 })
  } else {
    content
  })

  for cell in electrode.cells { cells[cell] = :typed(Voltage { hundredths: 1_000_000 }) }
  Sheet.of(sheet.shape, cells) else panic("there's a content for each cell")
}

fn expect_true_shares(sheet: Sheet, seed: u32) {
  var rng = random.new(seed)
  wiring = Wiring(sheet)
  (solver, solved, electrodes) = (Solver(wiring), solved_field(wiring), electrodes_of(sheet))
  chosen = rng.below(electrodes.size)
  alone = solved_field(Wiring(with_only(electrodes[chosen], sheet)))
  expect worst_imbalance(solved) < 2.0 and worst_imbalance(alone) < 2.0

  // The electrode's neighbors are tried as well, since far from it its share may be next to
  // nothing.
  nearby = sheet.shape.neighbors(electrodes[chosen].cells[0])
  for cell in nearby + List.filled_by(12, _ => Size(rng.below(sheet.cells.size))) {
    volts = solved.volts_at(cell) else continue
    shares = shares_of(electrodes, solver.weights(wiring, cell))
    expect shares.all(share => share.fraction >= 0.0)
    expect shares.sum(share => share.fraction).is_near(1.0, 1e-9)
    expect (shares.sum(share => share.volts()) - volts).abs() < 1e-5
    expect alone.volts_at(cell) is some(part)
      and (shares[chosen].fraction - part / 10_000.0).abs() < 1e-9
  }
}

test "shares make a whole, and each is what its electrode alone would give" (landscape: Landscape) {
  set_time_limit(120s)
  expect_true_shares(landscape.sheet(), landscape.seed)
}

test "the shares are true on the largest sheets" {
  set_time_limit(120s)
  seed: u32 = each(1, 2, 3)
  expect_true_shares(largest(each(Terrain.all), seed), seed)
}
