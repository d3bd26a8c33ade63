// Each pair is a count and how many channels hold it.
fn tally_of(groups: [(u64, Int)]) -> Tally {
  var tally = Tally.new()
  for (count, channels) in groups { tally.add(List.filled(channels, count)) }
  tally
}

test "counts of one length take one level" {
  expect best_widths(tally_of([])) == [0]
  expect best_widths(tally_of([(0, 5000)])) == [0]
  expect best_widths(tally_of([(1000, 5000)])) == [10]
}

test "a few peaks don't widen the other channels" {
  expect best_widths(tally_of([(7, 5000), (4_000_000_000, 5)])) == [3, 29]
}

test "a run that's nearly empty has just continuation bits in its first level" {
  expect best_widths(tally_of([(0, 5000), (200, 50)])) == [0, 8]
}

test "counts of over 56 bits take whole words, if most need them" {
  expect best_widths(tally_of([(1 << 56, 5000)])) == [64]
  expect best_widths(tally_of([(7, 5000), (u64.max_value(), 5)])) == [3, 64]
}

test "the widths add up to the longest count's, or end with a word" (counts: List<u64>) {
  widths = best_widths(Tally.of(counts))
  left = (counts.max() else 0).bit_width() - widths[..widths.size - 1].sum()
  expect widths.last() == if left > 56 { 64 } else { left }
}

// Prices a choice of widths from the counts themselves, in quarters of a bit.
fn plain_cost(groups: [(u64, Int)], widths: [Int]) -> Int {
  var cost = 200 * 32 * widths.size
  for (count, channels) in groups {
    var left = count
    for level, width in widths {
      cost += channels * (4 * width + if level < widths.size - 1 { 5 } else { 0 })
      left >>= width
      if left == 0 { break }
      cost += channels * 32
    }
  }

  cost
}

// Returns every list of positive widths that adds up to a number of bits.
fn all_splits(bits: Int) -> List<List<Int>> {
  if bits == 0 { return [[]] }
  var splits = List<List<Int>>()
  for first in 1..=bits {
    for rest in all_splits(bits - first) { splits.push([first] + rest) }
  }

  splits
}

// The numbers of channels vary over orders of magnitude, or one level would nearly always win.
test "no other widths cost less" (scales: [u8; 9]) {
  groups = List.filled_by(9, bits => ((u64(1) << bits) - 1, 1 << (Int(scales[bits]) % (15 - bits))))
  chosen = plain_cost(groups, best_widths(tally_of(groups)).map(width => Int(width)))
  for widths in all_splits(8) {
    expect chosen <= plain_cost(groups, widths) and chosen <= plain_cost(groups, [0] + widths)
  }
}
