import random

fn expect_plain_tally(first: [u64], second: [u64]) {
  var tally = Tally.of(first)
  tally.add(second)
  var merged = Tally.of(first)
  merged.merge(Tally.of(second))
  expect merged == tally

  values = first.list() + second
  expect tally.size == values.size and tally.longer_than(64) == 0
  expect tally.longest() == (values.max() else 0).bit_width()
  for bits in 0..64 {
    expect tally.longer_than(bits) == values.count(value => value >= u64(2).pow(bits))
  }
}

test "a tally knows how many values don't fit in each width" (first: List<u64>, second: List<u64>) {
  expect_plain_tally(first, second)
}

test "whole groups of 64 values, of every length and on both sides of 255" {
  var rng = random.new(1)
  mixed = List.filled_by(each(63, 64, 65, 700), _ => rng.next() >> rng.below(64))
  expect_plain_tally(mixed, List.filled_by(520, value => u64(value)))
}

test "tallying on all cores gives the same tally" {
  values = List.filled_by(each(0, 100, values_per_core, 2 * values_per_core + 100), i => u64(i))
  var tally = Tally.of([1 << 40])
  tally.add_on_cores(values)
  expect tally == Tally.of([u64(1) << 40] + values)
}

// Cuts a spectrum into eight bands, and expects each to have about an eighth of the sample.
fn expect_fair_sample(starts: [Size], channels: Int) {
  var seen = [0; 8]
  for start in starts { seen[start % channels * 8 / channels] += 1 }
  expect seen.all(count => starts.size / 12 <= count <= starts.size / 6)
}

test "a sample sees each part of a spectrum as often, however long the spectra are" (
  extra_size: u32,
  extra_channels: u16,
) {
  size = 4_000_000 + Int(extra_size)
  starts = sample_starts(size)
  expect max_stretches / 2 <= starts.size <= max_stretches

  // The hardest spectra are those that are as long as the sample's own steps.
  first_step = starts[1] - starts[0]
  mean_step = (size / starts.size).round_up(values_per_stretch)
  for channels in [first_step, mean_step, 4096, 16_384, Int(extra_channels), size] {
    // A band has to be several stretches wide, since only their starts are counted.
    if channels >= 64 * values_per_stretch { expect_fair_sample(starts, channels) }
  }
}
