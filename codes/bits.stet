// Describes words and bytes one bit at a time, for proofs. Nothing here is compiled.

// Bits are numbered from the lowest of the first byte, and those outside the bytes are clear.
pub spec fn bit_at(bytes: [u8], i: Int) -> Bool {
  opaque
  0 <= i < 8 * bytes.size and has_bit(bytes[i / 8], i % 8)
}

// The word whose lowest bits are set.
pub spec fn low_mask(count: Int) -> u64 {
  if count <= 0 { 0 } else if count >= 64 { u64.max_value() } else { (u64(1) <<% count) -% 1 }
}

pub spec fn all_fit(values: [u64], width: Int) -> Bool {
  every k in 0..values.size { values[k] <= low_mask(width) }
}

pub proof fn same_bits(a: u64, b: u64) {
  require every k in 0..64 { has_bit(a, k) == has_bit(b, k) }
  claim a == b
}

pub proof fn bit_of_shift(word: u64, shift: Int, k: Int) {
  require 0 <= shift < 64
  claim has_bit(word >> shift, k) == (k >= 0 and has_bit(word, k + shift))
  claim has_bit(word <<% shift, k) == (k < 64 and has_bit(word, k - shift))
}

pub proof fn bit_of_mask(count: Int, k: Int) {
  require count <= 64
  claim has_bit(low_mask(count), k) == (0 <= k < count)
}

pub proof fn bit_of_slice(bytes: [u8], start: Int, end: Int, i: Int) {
  require 0 <= start <= end <= bytes.size
  claim bit_at(bytes[start..end], i)
    == (0 <= i < 8 * (end - start) and bit_at(bytes, 8 * start + i))
}

pub proof fn bit_of_word(bytes: [u8], at: Int, word: u64, k: Int) {
  require has_le64(bytes, at, word)
  claim has_bit(word, k) == (0 <= k < 64 and bit_at(bytes, 8 * at + k))
}

// Says that the only change to some bytes was to store a word in them.
pub spec fn is_stored(was: [u8], now: [u8], at: Int, word: u64) -> Bool {
  now.size == was.size
    and has_le64(now, at, word)
    and every k in 0..now.size { at <= k < at + 8 or now[k] == was[k] }
}

pub proof fn bit_after_store(was: [u8], now: [u8], at: Int, word: u64, i: Int) {
  require is_stored(was, now, at, word)
  claim bit_at(now, i)
    == if 0 <= i - 8 * at < 64 { has_bit(word, i - 8 * at) } else { bit_at(was, i) }

  bit_of_word(now, at, word, i - 8 * at)
}

// Says that a word's lowest bits are those of the bytes, from some bit on.
pub spec fn has_bits_at(word: u64, bytes: [u8], start: Int, count: Int) -> Bool {
  every k in 0..count { has_bit(word, k) == bit_at(bytes, start + k) }
}

// A load can start 7 bits early, so eight bytes give at least 57 bits, and two give 9.
pub proof fn bits_of_wide_load(bytes: [u8], start: Int) {
  require 0 <= start, start / 8 + 8 <= bytes.size
  claim has_bits_at(bytes.load_le64(start / 8) >> (start % 8), bytes, start, 64 - start % 8)

  word = bytes.load_le64(start / 8)
  prove every k in 0..64 - start % 8 {
    has_bit(word >> (start % 8), k) == bit_at(bytes, start + k)
  } by {
    bit_of_shift(word, start % 8, k)
    bit_of_word(bytes, start / 8, word, k + start % 8)
  }
}

pub proof fn bits_of_narrow_load(bytes: [u8], start: Int) {
  require 0 <= start, start / 8 + 2 <= bytes.size
  claim has_bits_at(u64(bytes.load_le16(start / 8)) >> (start % 8), bytes, start, 9)
}

pub proof fn one_more_is_counted(word: u64, k: Int) {
  require 0 <= k < 64
  claim (word & low_mask(k + 1)).count_ones()
    == (word & low_mask(k)).count_ones() + Int(has_bit(word, k))
}

pub proof fn clear_bits_add_nothing(word: u64, from: Int, to: Int) {
  require 0 <= from <= to <= 64, every k in from..to { not has_bit(word, k) }
  decreases to - from
  claim (word & low_mask(to)).count_ones() == (word & low_mask(from)).count_ones()

  if from < to {
    clear_bits_add_nothing(word, from, to - 1)
    one_more_is_counted(word, to - 1)
  }
}

pub proof fn shift_shortens(value: u64, length: Int, shift: Int) {
  require value <= low_mask(length), 0 <= shift < 64
  claim value >> shift <= low_mask(length - shift)
}

// A value's bits from `low` up to `high`, left in their places.
pub spec fn bits_between(value: u64, low: Int, high: Int) -> u64 {
  opaque

  claim if low == high { result == 0 }

  value & ~low_mask(low) & low_mask(high)
}

// Adding a value's next chunk to those below it loses no bits, and gives more of the value.
pub proof fn next_chunk(value: u64, low: Int, shift: Int, width: Int) {
  require 0 <= low <= shift < 64, 0 <= width <= 64

  spec chunk = (value >> shift) & low_mask(width)
  claim chunk << shift <= value
    and bits_between(value, low, shift) | (chunk << shift)
      == bits_between(value, low, shift + width)
  claim if value >> shift <= low_mask(width) {
    bits_between(value, low, shift + width) == bits_between(value, low, 64)
  } else {
    shift + width < 64 and (value >> shift) >> width == value >> (shift + width)
  }

  chunk_joins(value, low, shift, width)

  // Either this chunk is the last, or the next level has the rest.
  if value >> shift <= low_mask(width) {
    chunk_is_last(value, low, shift, width)
  } else {
    chunk_has_more(value, shift, width)
  }
}

proof fn chunk_joins(value: u64, low: Int, shift: Int, width: Int) {
  require 0 <= low <= shift < 64, 0 <= width <= 64

  spec chunk = (value >> shift) & low_mask(width)
  spec joined = bits_between(value, low, shift) | (chunk <<% shift)
  claim joined == bits_between(value, low, shift + width)

  prove every k in 0..64 {
    has_bit(joined, k) == has_bit(bits_between(value, low, shift + width), k)
  } by {
    bit_between(value, low, shift, k)
    bit_of_mask(width, k - shift)
  }

  // Words that agree in every bit are equal.
  same_bits(joined, bits_between(value, low, shift + width))
}

proof fn chunk_is_last(value: u64, low: Int, shift: Int, width: Int) {
  require 0 <= shift < 64, 0 <= width <= 64, value >> shift <= low_mask(width)
  claim bits_between(value, low, shift + width) == bits_between(value, low, 64)

  prove (value >> shift) & low_mask(width) == value >> shift
  prove every k in 0..64 {
    has_bit(bits_between(value, low, shift + width), k) == has_bit(bits_between(value, low, 64), k)
  } by {
    bit_of_mask(width, k - shift)
  }
}

proof fn chunk_has_more(value: u64, shift: Int, width: Int) {
  require 0 <= shift < 64, 0 <= width <= 64, value >> shift > low_mask(width)
  claim shift + width < 64 and (value >> shift) >> width == value >> (shift + width)
}

proof fn bit_between(value: u64, low: Int, high: Int, k: Int) {
  claim has_bit(bits_between(value, low, high), k) == (low <= k < high and has_bit(value, k))
}

// Adding the later chunks to the lowest gives the value, and adding them again changes nothing.
pub proof fn all_chunks(value: u64, low: Int) {
  claim (value & low_mask(low)) | bits_between(value, low, 64) == value
  claim value | bits_between(value, low, 64) == value
}

pub proof fn fit_in_more(values: [u64], width: Int, wider: Int) {
  require all_fit(values, width), width <= wider
  claim all_fit(values, wider)
}
