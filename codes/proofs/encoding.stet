// How the encoding of a list is related to its cells, and to the encodings of its parts.

part of coding

// A cell fits in its bits, has its value's chunk, and is above any chunk if the value goes on.
pub proof fn cell_parts(layout: Layout, value: u64) {
  claim layout.cell_of(value) & layout.cell_mask == layout.cell_of(value)
  claim layout.cell_of(value) & layout.largest == value & layout.largest
  claim (layout.cell_of(value) > layout.largest) == layout.goes_on(value)
  claim has_bit(layout.cell_of(value), layout.width) == layout.goes_on(value)
  claim if value <= layout.largest { layout.cell_of(value) == value }
}

pub proof fn bit_of_cell(layout: Layout, values: [u64], position: Int, k: Int) {
  require 0 <= position < values.size
  claim has_bit(layout.cell_of(values[position]), k)
    == (0 <= k < layout.cell_bits and layout.code_bit(values, position * layout.cell_bits + k))

  if k < 0 or k >= layout.cell_bits {
    cell_parts(layout, values[position])
    bits.bit_of_mask(layout.cell_bits, k)
  }
}

proof fn bit_of_join(layout: Layout, front: [u64], back: [u64], i: Int) {
  claim layout.code_bit(front + back, i)
    == (layout.code_bit(front, i) or layout.code_bit(back, i - front.size * layout.cell_bits))
}

// Where a cell starts at a byte, the bytes from there encode the values from there.
pub proof fn slice_encodes(
  layout: Layout,
  bytes: [u8],
  start: Int,
  end: Int,
  front: [u64],
  back: [u64],
) {
  require layout.encodes(bytes, front + back), 0 <= start <= end <= bytes.size
  require front.size * layout.cell_bits == 8 * start,
    back.size * layout.cell_bits <= 8 * (end - start)
  claim layout.encodes(bytes[start..end], back)

  prove every i in 0..8 * (end - start) {
    bit_at(bytes[start..end], i) == layout.code_bit(back, i)
  } by {
    bits.bit_of_slice(bytes, start, end, i)
  }
}

// So adding values to such a slice adds them to the whole.
pub proof fn slice_was_extended(
  layout: Layout,
  was: [u8],
  now: [u8],
  start: Int,
  end: Int,
  front: [u64],
  back: [u64],
  added: [u64],
) {
  require layout.encodes(was, front + back), 0 <= start <= end <= was.size, now.size == was.size
  require front.size * layout.cell_bits == 8 * start
  require now[..start] == was[..start], now[end..] == was[end..]
  require layout.encodes(now[start..end], back + added)
  claim layout.encodes(now, front + back + added)

  prove every i in 0..8 * now.size {
    bit_at(now, i) == layout.code_bit(front + (back + added), i)
  } by {
    bit_of_join(layout, front, back + added, i)
  }
}

pub proof fn zeros_were_added(layout: Layout, was: [u8], now: [u8], values: [u64]) {
  require layout.encodes(was, values), was.size <= now.size, now[..was.size] == was
  require every k in was.size..now.size { now[k] == 0 }
  claim layout.encodes(now, values)
}

// Masking a word that starts at a cell gives that cell.
pub proof fn cell_reads_back(
  layout: Layout,
  bytes: [u8],
  values: [u64],
  position: Int,
  word: u64,
  count: Int,
) {
  require layout.encodes(bytes, values), 0 <= position < values.size
  require bits.has_bits_at(word, bytes, position * layout.cell_bits, count),
    layout.cell_bits <= count
  claim word & layout.cell_mask == layout.cell_of(values[position])

  cell = layout.cell_of(values[position])
  prove every k in 0..64 { has_bit(word & layout.cell_mask, k) == has_bit(cell, k) } by {
    bits.bit_of_mask(layout.cell_bits, k)
    bit_of_cell(layout, values, position, k)
  }

  bits.same_bits(word & layout.cell_mask, cell)
}

// So does shifting a later cell down from the same load.
pub proof fn later_cell_reads_back(
  layout: Layout,
  bytes: [u8],
  values: [u64],
  position: Int,
  word: u64,
  later: Int,
) {
  require layout.encodes(bytes, values), 0 <= position, 0 <= later, position + later < values.size
  require bits.has_bits_at(word, bytes, position * layout.cell_bits, load_bits)
  require (later + 1) * layout.cell_bits <= load_bits

  spec shift = later * layout.cell_bits
  claim (word >> shift) & layout.cell_mask == layout.cell_of(values[position + later])

  cell_reads_back(layout, bytes, values, position + later, word >> shift, layout.cell_bits)
}

// Where a cell starts at a byte, the bytes on each side encode the values on that side.
pub proof fn encoding_splits(layout: Layout, bytes: [u8], at: Int, values: [u64], position: Int) {
  require layout.encodes(bytes, values), 0 <= position <= values.size
  require position * layout.cell_bits == 8 * at
  claim 0 <= at <= bytes.size
  claim layout.encodes(bytes[..at], values[..position])
    and layout.encodes(bytes[at..], values[position..])

  (front, back) = (values[..position], values[position..])
  slice_encodes(layout, bytes, at, bytes.size, front, back)
}

// The same holds the other way around.
pub proof fn encodings_join(layout: Layout, bytes: [u8], at: Int, values: [u64], position: Int) {
  require 0 <= at <= bytes.size, 0 <= position <= values.size
  require position * layout.cell_bits == 8 * at or (at == bytes.size and position == values.size)
  require layout.encodes(bytes[..at], values[..position]),
    layout.encodes(bytes[at..], values[position..])
  claim layout.encodes(bytes, values)

  if position * layout.cell_bits == 8 * at {
    prove every i in 0..8 * bytes.size { bit_at(bytes, i) == layout.code_bit(values, i) } by {
      bits.bit_of_slice(bytes, at, bytes.size, i - 8 * at)
    }
  }
}
