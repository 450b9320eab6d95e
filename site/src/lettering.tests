import ./pictures { swept_to_rest }

fn sizes(row: Str, decimals: Decimals) -> List<Int> {
  field = swept_to_rest([row])
  List.filled_by(field.wiring.leaders.size, cell => lettering_of(field, cell, decimals).size)
}

test sizes {
  "1 . M 0 I .", :auto    => [14, 13, 13, 14, 14, 14]
  "1 . M 0 I .", :two     => [14, 14, 14, 14, 14, 14]
  "1 . M 0 I .", :one     => [14, 18, 18, 14, 14, 14]
  "1 . M 0 I .", :zero    => [14, 20, 20, 14, 14, 14]
  "900 . M 0", :auto      => [14, 14, 14, 14]
  "900 . M 0", :zero      => [14, 18, 18, 14]
  "-9999.75 . M 0", :auto => [8, 8, 8, 14]
  "-9999.75 . M 0", :zero => [8, 13, 13, 14]
}
