fn hundredths_in(entry: Str) -> Int? { (try Voltage.read(entry)).hundredths }

test "a voltage may have a sign, two decimals and its unit" {
  expect hundredths_in("100") == 10_000
  expect hundredths_in(" +12.5 V ") == 1250
  expect hundredths_in("−0.07v") == -7
  expect hundredths_in(".5") == 50
  expect hundredths_in("-10000") == -1_000_000
}

test "what can't be kept exactly is refused, and not rounded" {
  entry = each("", "-", "V", "ten", "1.234", "10000.01", "1,000", "99999999999999999999")
  expect Voltage.read(entry) is none
}

test "a voltage reads back as it's shown" (voltage: Voltage) {
  expect Voltage.read(voltage.entry()) == voltage
  expect Voltage.read(voltage.label()) == voltage
}

// Links and saved sheets hold this spelling.
test "a voltage is written with no more decimals than it needs" {
  entry = each("0", "100", "-10000", "12.5", "-0.5", "0.07", "-9999.99")
  expect Voltage.read(entry)?.entry() == entry
}

test "every voltage that can be typed is read exactly" {
  set_time_limit(120s)
  for hundredths in -1_000_000..=1_000_000 {
    voltage = Voltage { hundredths }
    expect Voltage.read(TwoPlaces.units(hundredths).text()) == voltage
    expect Voltage.read(voltage.entry()) == voltage
  }
}
