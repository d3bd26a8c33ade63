// Describes words and bytes one bit at a time, for proofs. Nothing here is compiled.

// Bits are numbered from the lowest of the first byte, and those outside the bytes are clear.
pub spec fn bit_at(bytes: [u8], i: Int) -> Bool {
  opaque
  0 <= i < 8 * bytes.size and has_bit(bytes[i / 8], i % 8)
}

// The word whose lowest bits are set.
pub spec fn low_mask(count: Int) -> u64 {
  if count <= 0 { 0 } else if count >= 64 { u64.max_value() } else { (u64(1) <<% count) -% 1 }
}

pub proof fn same_bits(a: u64, b: u64) {
  require every k in 0..64 { has_bit(a, k) == has_bit(b, k) }
  claim a == b
}

pub proof fn bit_of_or(a: u64, b: u64, k: Int) {
  claim has_bit(a | b, k) == (has_bit(a, k) or has_bit(b, k))
}

pub proof fn bit_of_and(a: u64, b: u64, k: Int) {
  claim has_bit(a & b, k) == (has_bit(a, k) and has_bit(b, k))
}

pub proof fn bit_of_shift(word: u64, shift: Int, k: Int) {
  require 0 <= shift < 64
  claim has_bit(word >> shift, k) == (k >= 0 and has_bit(word, k + shift))
  claim has_bit(word <<% shift, k) == (k < 64 and has_bit(word, k - shift))
}

pub proof fn bit_of_mask(count: Int, k: Int) {
  require count <= 64
  claim has_bit(low_mask(count), k) == (0 <= k < count)
}

pub proof fn bit_of_slice(bytes: [u8], start: Int, end: Int, i: Int) {
  require 0 <= start <= end <= bytes.size
  claim bit_at(bytes[start..end], i)
    == (0 <= i < 8 * (end - start) and bit_at(bytes, 8 * start + i))
}

pub proof fn bit_of_word(bytes: [u8], at: Int, word: u64, k: Int) {
  require has_le64(bytes, at, word)
  claim has_bit(word, k) == (0 <= k < 64 and bit_at(bytes, 8 * at + k))
}

// Says that the only change to some bytes was to store a word in them.
pub spec fn is_stored(was: [u8], now: [u8], at: Int, word: u64) -> Bool {
  now.size == was.size
    and has_le64(now, at, word)
    and every k in 0..now.size { at <= k < at + 8 or now[k] == was[k] }
}

pub proof fn bit_after_store(was: [u8], now: [u8], at: Int, word: u64, i: Int) {
  require is_stored(was, now, at, word)
  claim bit_at(now, i)
    == if 0 <= i - 8 * at < 64 { has_bit(word, i - 8 * at) } else { bit_at(was, i) }

  bit_of_word(now, at, word, i - 8 * at)
}
