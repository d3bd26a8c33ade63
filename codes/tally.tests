test "a tally knows how many values don't fit in each width" (first: List<u64>, second: List<u64>) {
  var tally = Tally.of(first)
  tally.add(second)
  values = first + second
  expect tally.size == values.size and tally.longer_than(64) == 0
  for bits in 0..64 {
    expect tally.longer_than(bits) == values.count(value => value >= u64(2).pow(bits))
  }
}
