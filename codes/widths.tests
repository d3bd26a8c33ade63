// Each pair is a count and how many channels hold it.
fn tally_of(groups: [(u64, Int)]) -> Tally {
  var tally = Tally.new()
  for (count, channels) in groups { tally.add(List.filled(channels, count)) }
  tally
}

test "counts of one length take one level" {
  expect best_widths(tally_of([])) == [0]
  expect best_widths(tally_of([(0, 5000)])) == [0]
  expect best_widths(tally_of([(1000, 5000)])) == [10]
}

test "a few peaks don't widen the other channels" {
  expect best_widths(tally_of([(7, 5000), (4_000_000_000, 5)])) == [3, 29]
}

test "a wider first level is worth its bit if it spares one read in a hundred a rank query" {
  expect best_widths(tally_of([(7, 99_000), (10, 1000), (1 << 30, 50)])) == [4, 27]
  expect best_widths(tally_of([(7, 99_900), (10, 100), (1 << 30, 50)])) == [3, 28]
}

test "tiny counts aren't made as wide as the peaks, even if that would be quicker" {
  expect best_widths(tally_of([(7, 8000), (1 << 30, 2000)])) == [3, 28]
}

test "a run that's nearly empty has just continuation bits in its first level" {
  expect best_widths(tally_of([(0, 5000), (200, 50)])) == [0, 8]
}

test "counts of over 56 bits take whole words, if most need them" {
  expect best_widths(tally_of([(1 << 56, 5000)])) == [64]
  expect best_widths(tally_of([(7, 5000), (u64.max_value(), 5)])) == [3, 64]
}

test "the widths add up to the longest count's, or end with a word" (counts: List<u64>) {
  widths = best_widths(Tally.of(counts))
  left = (counts.max() else 0).bit_width() - widths[..widths.size - 1].sum()
  expect widths.last() == if left > 56 { 64 } else { left }
}

// Prices a choice of widths from the counts themselves, in quarters of a bit.
fn plain_cost(groups: [(u64, Int)], widths: [Int], charge: Int) -> Int {
  var cost = 200 * 32 * widths.size
  for (count, channels) in groups {
    var left = count
    for level, width in widths {
      cost += channels * (4 * width + if level < widths.size - 1 { 5 } else { 0 })
      left >>= width
      if left == 0 { break }
      cost += channels * 32 * charge
    }
  }

  cost
}

// Returns every list of positive widths that adds up to a number of bits.
fn all_splits(bits: Int) -> List<List<Int>> {
  if bits == 0 { return [[]] }
  var splits = List<List<Int>>()
  for first in 1..=bits {
    for rest in all_splits(bits - first) { splits.push([first] + rest) }
  }

  splits
}

// The numbers of channels vary over orders of magnitude, or one level would nearly always win.
fn groups_of(scales: [u8; 9]) -> List<(u64, Int)> {
  List.filled_by(9, bits => ((u64(1) << bits) - 1, 1 << (Int(scales[bits]) % (15 - bits))))
}

fn cheapest_for(groups: [(u64, Int)], charge: Int) -> List<Int> {
  tally = tally_of(groups)
  longer = List.filled_by(8, bits => tally.longer_than(bits))
  cheapest_widths(tally.size, longer, charge).map(width => Int(width))
}

test "no other widths cost less" (scales: [u8; 9], doublings: u8) {
  groups = groups_of(scales)
  charge = 1 << (doublings % 6)
  chosen = plain_cost(groups, cheapest_for(groups, charge), charge)
  for widths in all_splits(8) {
    expect chosen <= plain_cost(groups, widths, charge)
    expect chosen <= plain_cost(groups, [0] + widths, charge)
  }
}

test "the best widths have the highest charge that adds at most half to the memory" (
  scales: [u8; 9],
) {
  groups = groups_of(scales)
  budget = plain_cost(groups, cheapest_for(groups, 1), 0) * 3 / 2
  choices = [32, 16, 8, 4, 2, 1].map(charge => cheapest_for(groups, charge))
  expect choices.first_where(widths => plain_cost(groups, widths, 0) <= budget)
    == best_widths(tally_of(groups)).map(width => Int(width))
}

test "all of a list is safe to draft if no other first width could take less" {
  expect safe_share(tally_of([])) == 1.0
  expect safe_share(tally_of([(0, 5000)])) == 1.0
  expect safe_share(tally_of([(1000, 5000)])) == 1.0
  expect safe_share(tally_of([(1 << 56, 5000)])) == 1.0
  expect safe_share(tally_of([(7, 5000), (4_000_000_000, 100)])) == 1.0

  // Eight bits a count would take less than the work on these, but would be far too large a run.
  expect safe_share(tally_of([(0, 9000), (200, 1000)])) == 1.0
  expect safe_share(tally_of([(0, 198_000), (3, 2000)])) == 1.0
}

test "near a tie, only as much is drafted as the other width would take, worked by hand" {
  // One count in 32 is long. A level of 24 takes 25.25 bits a count, and 4 more to work on those.
  one_level = tally_of([(1 << 23, 31_000), (1 << 31, 1000)])
  expect best_widths(one_level) == [32] and safe_share(one_level) == 29.25 / 32.0

  // The work on the counts that continue would alone take more than a level of 2 bits.
  two_levels = tally_of([(0, 97_600), (3, 2400)])
  expect best_widths(two_levels) == [0, 2] and safe_share(two_levels) == 0.0
}
