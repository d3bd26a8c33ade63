// Why counting small values by vectors, and large ones one by one, counts each value once.

part of tally

// How many values are below 255 and fit in this many bits.
spec fn small_within(values: [u64], bits: Int) -> Int {
  claim 0 <= result <= values.size

  last = values.last() else return 0
  small_within(values[..values.size - 1], bits) + Int(last < 255 and last.bit_width() <= bits)
}

// How many of the other values need just this many bits.
spec fn large_with_length(values: [u64], length: Int) -> Int {
  claim 0 <= result <= values.size

  last = values.last() else return 0
  large_with_length(values[..values.size - 1], length)
    + Int(last >= 255 and last.bit_width() == length)
}

proof fn all_counts_of_join(front: [u64], back: [u64], joined: [u64]) {
  require joined == front + back
  claim every bits in 0..65 {
    with_length(joined, bits) == with_length(front, bits) + with_length(back, bits)
      and small_within(joined, bits) == small_within(front, bits) + small_within(back, bits)
      and large_with_length(joined, bits)
        == large_with_length(front, bits) + large_with_length(back, bits)
  }
}

proof fn small_or_large(values: [u64], length: Int) {
  require length >= 0

  spec small = if length == 0 {
    small_within(values, 0)
  } else if length <= 8 {
    small_within(values, length) - small_within(values, length - 1)
  } else {
    0
  }

  claim with_length(values, length) == large_with_length(values, length) + small

  if values.size > 0 { small_or_large(values[..values.size - 1], length) }
}

proof fn small_are_counted(group: [u64], mask: u64, width: Int, count: Int) {
  require group.size == 64, 0 <= count <= 64
  require every k in 0..64 {
    has_bit(mask, k) == (group[k] < 255 and group[k].bit_width() <= width)
  }

  decreases count
  claim (mask & low_mask(count)).count_ones() == small_within(group[..count], width)

  if count > 0 {
    small_are_counted(group, mask, width, count - 1)
    one_more_is_counted(mask, count - 1)
  }
}

proof fn large_are_counted(group: [u64], mask: u64, count: Int) {
  require group.size == 64, 0 <= count <= 64
  require every k in 0..64 { has_bit(mask, k) == (group[k] >= 255) }
  claim count - (mask & low_mask(count)).count_ones() == small_within(group[..count], 8)

  if count > 0 {
    large_are_counted(group, mask, count - 1)
    one_more_is_counted(mask, count - 1)
  }
}

proof fn small_are_skipped(group: [u64], from: Int, to: Int) {
  require 0 <= from <= to <= group.size, every k in from..to { group[k] < 255 }
  decreases to - from
  claim every length in 0..65 {
    large_with_length(group[..to], length) == large_with_length(group[..from], length)
  }

  if from < to { small_are_skipped(group, from, to - 1) }
}

proof fn value_is_counted(values: [u64], position: Int) {
  require 0 <= position < values.size
  claim with_length(values, values[position].bit_width()) > 0

  if position < values.size - 1 { value_is_counted(values[..values.size - 1], position) }
}

pub proof fn tallies_agree(a: Tally, b: Tally) {
  require a.values == b.values
  claim a.longest() == b.longest()
}
