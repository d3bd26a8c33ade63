import random

fn expect_plain_tally(first: [u64], second: [u64]) {
  var tally = Tally.of(first)
  tally.add(second)
  var merged = Tally.of(first)
  merged.merge(Tally.of(second))
  expect merged == tally

  values = first.list() + second
  expect tally.size == values.size and tally.longer_than(64) == 0
  expect tally.longest() == (values.max() else 0).bit_width()
  for bits in 0..64 {
    expect tally.longer_than(bits) == values.count(value => value >= u64(2).pow(bits))
  }
}

test "a tally knows how many values don't fit in each width" (first: List<u64>, second: List<u64>) {
  expect_plain_tally(first, second)
}

test "whole groups of 64 values, of every length and on both sides of 255" {
  var rng = random.new(1)
  mixed = List.filled_by(each(63, 64, 65, 700), _ => rng.next() >> rng.below(64))
  expect_plain_tally(mixed, List.filled_by(520, value => u64(value)))
}
