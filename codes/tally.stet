// Counts how many values need each number of bits, which is all that the levels' sizes depend on.

import masks

// A tally is the first to read its values, so it starts to load each this many values early.
const lookahead = 512

// Zero needs no bits, so there are 65 possible lengths.
pub type Tally { pub readonly size: Size, by_length: [Size; 65] }

pub fn Tally.new() -> Tally { Tally { size: 0, by_length: [0; 65] } }

pub fn Tally.of(values: [u64]) -> Tally {
  var tally = Tally.new()
  tally.add(values)
  tally
}

// Tallies up to 4,096 stretches of 64 values, which are spread evenly over the list.
pub fn Tally.of_sample(values: [u64]) -> Tally {
  var tally = Tally.new()
  for start in 0..values.size by 64 + values.size / 4096 {
    tally.add(values[start..].first_items(64))
  }

  tally
}

// Takes 64 values at a time. Vectors count those below 255, and the others are visited one by one.
pub simd fn Tally.add(edit self, values: [u64]) {
  var within = [0; 9], at: Size = 0  // How many values below 255 fit in each number of bits.
  while at + 64 <= values.size {
    for line in 0..8 { values.prefetch(at + lookahead + 8 * line) }
    group = values[at..at + 64]
    var capped = [u8(0); 64]
    for k in 0..64 { capped[k] = u8(min(group[k], 255)) }
    for bits in 0..8 {
      within[bits] += masks.bitmask_x64(k => capped[k] < u8(1) << bits).count_ones()
    }

    var large = masks.bitmask_x64(k => capped[k] == 255)
    within[8] += 64 - large.count_ones()
    while large != 0 {
      @by_length[group[masks.first_set_bit(large)].bit_width()] += 1
      large = masks.clear_first_set_bit(large)
    }

    at += 64
  }

  @by_length[0] += within[0]
  for bits in 1..9 { @by_length[bits] += within[bits] - within[bits - 1] }
  for value in values[at..] { @by_length[value.bit_width()] += 1 }
  @size += values.size
}

pub fn Tally.merge(edit self, other: Tally) {
  for length, count in other.by_length { @by_length[length] += count }
  @size += other.size
}

// Returns the number of bits that the largest value needs.
pub fn Tally.longest(self) -> Size { @by_length.find_last_where(count => count > 0) else 0 }

// Returns how many of the values don't fit in this many bits.
pub fn Tally.longer_than(self, bits: Size) -> Size {
  var total: Size = 0
  for length in bits + 1..=64 { total += @by_length[length] }
  total
}
