import ./pictures { sheet_of }
import ./solver { Solver }
import ./wiring { Wiring }

fn shares_at(cell: Size, rows: [Str]) -> List<Text> {
  wiring = Wiring(sheet_of(rows))
  shares_of(electrodes_of(wiring.sheet), Solver(wiring).weights(wiring, cell))
    .map(share => "{share.fraction.to_fixed(2)} gives {share.volts().to_fixed(1)}")
}

test "the nearer plate has the larger share" {
  expect shares_at(1, ["100 . . . -20", "100 . . . -20"]) == ["0.75 gives 75.0", "0.25 gives -5.0"]
}

test "plates that are apart are counted apart, and one that's walled off gives nothing" {
  expect shares_at(1, ["8 . 8 I 6"]) == ["0.50 gives 4.0", "0.50 gives 4.0", "0.00 gives 0.0"]
}

test "a typed cell owes everything to its own electrode" {
  expect shares_at(2, ["8 . 3"]) == ["0.00 gives 0.0", "1.00 gives 3.0"]
}

test "only a rectangle is named as a range" {
  sheet = sheet_of(["1 1 . 2 .", "1 1 . 2 2", ". 3 . . .", "3 3 3 . 4"])
  expect electrodes_of(sheet).map(electrode => electrode.name(sheet.shape))
    == ["A1:B2", "D1 and 2 more", "B3 and 3 more", "E4"]
}
