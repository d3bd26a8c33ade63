test "totals are the plain sums, from any channel on" (rows: List<(Bool, [u64; 3])>) {
  var totals = Totals.new(4), plain = List.filled(4, i128(0))
  for (is_shifted, counts) in rows {
    totals.add(Int(is_shifted), counts)
    for k, count in counts { plain[Int(is_shifted) + k] += count }
  }

  expect totals.list() == plain
}

test "a total carries just when it passes 64 bits" {
  largest = u64.max_value()
  var totals = Totals.new(4)
  totals.add(0, [largest, largest, largest, 0])
  totals.add(0, [0, 1, largest, largest])
  expect totals.carries == [0, 1, 1, 0]
  expect totals.list() == [(1 << 64) - 1, 1 << 64, (1 << 65) - 2, (1 << 64) - 1]
}
