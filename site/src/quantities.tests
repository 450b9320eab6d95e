test change_in_volts {
  7              => "7 nV"
  1_149          => "1.1 µV"
  1_150          => "1.2 µV"
  1_240          => "1.2 µV"
  2_449_989      => "2.4 mV"
  2_449_999      => "2.5 mV"
  2_500_000      => "2.5 mV"
  1_005_000_000  => "1.01 V"
  20_124_999_999 => "20.13 V"
  25_000_000_000 => "25.00 V"
}

test percentage {
  0.0           => "0.00%"
  0.0312499     => "3.12%"
  0.03124999999 => "3.13%"
  1.0           => "100.00%"
}

test exact_volts {
  0                  => "0 V"
  833_300            => "0.0008333 V"
  -9_999_990_000_000 => "−9999.99 V"
}
