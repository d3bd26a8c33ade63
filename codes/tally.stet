// Counts how many values need each number of bits, which is all that the levels' sizes depend on.

part proofs/tallying

import masks
import parallel
import random
import ./bits { all_fit, low_mask, one_more_is_counted }

// A tally is the first to read its values, so it starts to load each this many values early.
const values_ahead = 512

// A sample has at most this many stretches, each of this many values in a row.
const max_stretches = 4096
const values_per_stretch = 64

// A core is given this many values at a time.
const values_per_core = 1 << 18

// More counts than memory can hold. A list has at most 2^48 items, so a level has at most eight
// times as many cells, and a Builder may then be given one more list.
pub const max_counts = 9 << 48

pub type Amount = Int where 0 <= it <= max_counts

// Zero needs no bits, so there are 65 possible lengths.
pub type Tally {
  pub readonly size: Amount,
  by_length: [Size; 65],
  pub readonly values: ProofOnly<List<u64>>,
}
  claim @size == @values.size
  claim every length in 0..65 { @by_length[length] == with_length(@values, length) }

// How many values need just this many bits.
spec fn with_length(values: [u64], length: Int) -> Int {
  claim 0 <= result <= values.size

  last = values.last() else return 0
  with_length(values[..values.size - 1], length) + Int(last.bit_width() == length)
}

pub spec fn count_longer(values: [u64], bits: Int) -> Int {
  claim 0 <= result <= values.size and (bits < 64 or result == 0)

  last = values.last() else return 0
  count_longer(values[..values.size - 1], bits) + Int(last.bit_width() > bits)
}

// A proof-only field can't be compared, so this compares the others.
pub Tally is Equal {
  fn equals(self, other: Tally) -> Bool { @size == other.size and @by_length == other.by_length }
}

pub fn Tally.new() -> Tally {
  Tally { size: 0, by_length: [0; 65], values: proof_only([]) }
}

pub fn Tally.of(values: [u64]) -> Tally {
  claim result.values == values

  var tally = Tally.new()
  tally.add(values)
  tally
}

// Tallies stretches from all over the list.
pub fn Tally.of_sample(values: [u64]) -> Tally {
  var tally = Tally.new()
  for start in sample_starts(values.size) {
    tally.add(values[start..].first_items(values_per_stretch))
  }

  tally
}

// Cuts a list into equal parts, and returns where a random one of each part's stretches starts. At
// even steps, a sample could see the same few channels of every spectrum.
fn sample_starts(size: Size) -> List<Size> {
  claim result.size <= size.ceil_div(values_per_stretch) and every start in result { start < size }

  stretches_in_part = 1 + (size / max_stretches).ceil_div(values_per_stretch)
  var starts = List<Size>(), rng = random.new(1)
  for part_start in 0..size by stretches_in_part * values_per_stretch {
    invariant starts.size * values_per_stretch <= part_start

    start = part_start + Int(rng.next() % u64(stretches_in_part)) * values_per_stretch
    if start < size { starts.push(start) }  // The last part may be cut short.
  }

  starts
}

// Takes 64 values at a time. Vectors count those below 255, and the others are visited one by one.
pub simd fn Tally.add(edit self, values: [u64]) {
  proved require @size + values.size <= max_counts
  claim @values == old @values + values
  claim never panics
  claim terminates

  var within = [0; 9], at: Size = 0  // How many values below 255 fit in each number of bits.
  spec was = @by_length
  while at + 64 <= values.size {
    invariant at <= values.size
    invariant every bits in 0..9 { within[bits] == small_within(values[..at], bits) }
    invariant every length in 0..65 {
      @by_length[length] == was[length] + large_with_length(values[..at], length)
    }

    for line in 0..8 { values.prefetch(at + values_ahead + 8 * line) }
    group = values[at..at + 64]
    large = count_small(group, edit within)
    count_large(group, large, edit @by_length)
    proof all_counts_of_join(values[..at], group, values[..at + 64])
    at += 64
  }

  proof small_or_large(values[..at], 0)
  @by_length[0] += within[0]
  for bits in 1..9 { @by_length[bits] += within[bits] - within[bits - 1] }

  for k in at..values.size {
    invariant every length in 0..65 {
      @by_length[length] == was[length] + with_length(values[..k], length)
    }

    @by_length[values[k].bit_width()] += 1
  }

  proof all_counts_of_join(@values, values, @values + values)
  @size += values.size
  @values = proof_only(@values + values)
}

pub fn Tally.add_on_cores(edit self, values: [u64]) {
  proved require @size + values.size <= max_counts
  claim @values == old @values + values

  var parts = List.filled(values.size / values_per_core, Tally.new())
  parallel.each_index(parts.size, k => {
    invariant every j in 0..k {
      parts[j].values == values[j * values_per_core..(j + 1) * values_per_core]
    }

    parts[k] = Tally.of(values.chunk(k, values_per_core))
  })

  for k, part in parts {
    invariant @values == old @values + values[..k * values_per_core]

    @merge(part)
  }

  @add(values[parts.size * values_per_core..])
}

// Counts a group's values that are below 255, and returns a mask of the others.
inline fn count_small(group: [u64], edit within: [Int; 9]) -> u64 {
  require group.size == 64
  proved require every bits in 0..9 { 0 <= within[bits] <= max_counts }
  claim every bits in 0..9 {
    within[bits] == (old within)[bits] + small_within(group, bits)
  }

  claim every k in 0..64 { has_bit(result, k) == (group[k] >= 255) }

  var capped = [u8(0); 64]
  for k in 0..64 { capped[k] = u8(min(group[k], 255)) }

  for bits in 0..8 {
    invariant every j in 0..9 {
      within[j] == (old within)[j] + if j < bits { small_within(group, j) } else { 0 }
    }

    fitting = masks.bitmask_x64(k => capped[k] < u8(1) << bits)

    proof small_are_counted(group, fitting, bits, 64)
    within[bits] += fitting.count_ones()
  }

  large = masks.bitmask_x64(k => capped[k] == 255)
  proof large_are_counted(group, large, 64)
  within[8] += 64 - large.count_ones()
  large
}

inline fn count_large(group: [u64], large: u64, edit by_length: [Size; 65]) {
  require group.size == 64
  proved require every k in 0..64 { has_bit(large, k) == (group[k] >= 255) }
  proved require every length in 0..65 { by_length[length] <= max_counts }
  claim every length in 0..65 {
    by_length[length] == (old by_length)[length] + large_with_length(group, length)
  }

  var left = large
  spec var from = 0
  while left != 0 {
    invariant 0 <= from <= 64
    invariant every k in 0..64 { has_bit(left, k) == (k >= from and has_bit(large, k)) }
    invariant every length in 0..65 {
      by_length[length] == (old by_length)[length] + large_with_length(group[..from], length)
    }

    slot = masks.first_set_bit(left)
    proof small_are_skipped(group, from, slot)
    by_length[group[slot].bit_width()] += 1
    left = masks.clear_first_set_bit(left)
    spec from = slot + 1
  }
}

pub fn Tally.merge(edit self, other: Tally) {
  proved require @size + other.size <= max_counts
  claim @values == old @values + other.values

  for length, count in other.by_length { @by_length[length] += count }

  @size += other.size
  @values = proof_only(@values + other.values)
}

// Returns the number of bits that the largest value needs.
pub fn Tally.longest(self) -> Size {
  claim result <= 64
  claim all_fit(@values, result)

  longest = @by_length.find_last_where(count => count > 0) else 0
  prove every k in 0..@values.size { @values[k] <= low_mask(longest) } by {
    value_is_counted(@values, k)
  }

  longest
}

// Returns how many of the values don't fit in this many bits.
pub fn Tally.longer_than(self, bits: Size) -> Size {
  claim result == count_longer(@values, bits)

  var total: Size = 0
  for length in bits + 1..65 {
    invariant total == count_longer(@values, bits) - count_longer(@values, length - 1)

    total += @by_length[length]
  }

  total
}
