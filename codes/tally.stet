// Counts how many values need each number of bits, which is all that the levels' sizes depend on.

// Zero needs no bits, so there are 65 possible lengths.
pub type Tally { pub readonly size: Size, by_length: [Size; 65] }

pub fn Tally.new() -> Tally { Tally { size: 0, by_length: [0; 65] } }

pub fn Tally.of(values: [u64]) -> Tally {
  var tally = Tally.new()
  tally.add(values)
  tally
}

pub fn Tally.add(edit self, values: [u64]) {
  for value in values { @by_length[value.bit_width()] += 1 }
  @size += values.size
}

// Returns how many of the values don't fit in this many bits.
pub fn Tally.longer_than(self, bits: Size) -> Size {
  var total: Size = 0
  for length in bits + 1..=64 { total += @by_length[length] }
  total
}
