// Why Layout.write's two ways of writing both give the encoding.

part of coding

// Says that the bytes will encode the values once this word has been stored.
spec fn Layout.is_pending(self, bytes: [u8], offset: Int, word: u64, values: [u64]) -> Bool {
  opaque
  every i in 0..8 * bytes.size {
    if i < 8 * offset {
      bit_at(bytes, i) == @code_bit(values, i)
    } else {
      has_bit(word, i - 8 * offset) == @code_bit(values, i)
        and (@code_bit(values, i) or not bit_at(bytes, i))
    }
  }
}

proof fn word_was_loaded(layout: Layout, bytes: [u8], offset: Int, values: [u64]) {
  require layout.encodes(bytes, values), 0 <= offset <= bytes.size - 8
  require values.size * layout.cell_bits <= 8 * offset + 64
  claim layout.is_pending(bytes, offset, bytes.load_le64(offset), values)

  word = bytes.load_le64(offset)
  prove every i in 8 * offset..8 * bytes.size {
    has_bit(word, i - 8 * offset) == layout.code_bit(values, i)
  } by {
    bits.bit_of_word(bytes, offset, word, i - 8 * offset)
  }
}

proof fn word_was_stored(
  layout: Layout,
  was: [u8],
  now: [u8],
  offset: Int,
  word: u64,
  values: [u64],
) {
  require layout.is_pending(was, offset, word, values),
    values.size * layout.cell_bits <= min(8 * now.size, 8 * offset + 64)
  require bits.is_stored(was, now, offset, word)
    or (now == was and values.size * layout.cell_bits == 8 * offset)
  claim layout.encodes(now, values)
}

proof fn bit_of_push(layout: Layout, values: [u64], value: u64, i: Int) {
  claim layout.code_bit(values + [value], i)
    == (layout.code_bit(values, i)
      or has_bit(layout.cell_of(value), i - values.size * layout.cell_bits))
}

proof fn cell_fills_word(
  layout: Layout,
  was: [u8],
  now: [u8],
  offset: Int,
  word: u64,
  filled: Int,
  values: [u64],
  value: u64,
) {
  require layout.is_pending(was, offset, word, values)
  require values.size * layout.cell_bits == 8 * offset + filled,
    64 - layout.cell_bits <= filled < 64
  require bits.is_stored(was, now, offset, word | (layout.cell_of(value) <<% filled))
  claim layout.is_pending(
    now,
    offset + 8,
    (layout.cell_of(value) >> 1) >> (63 - filled),
    values + [value],
  )

  cell = layout.cell_of(value)
  prove every i in 0..8 * (offset + 8) {
    bit_at(now, i) == layout.code_bit(values + [value], i)
  } by {
    bit_of_push(layout, values, value, i)
    bits.bit_after_store(was, now, offset, word | (cell <<% filled), i)
  }
}

// Says that a word has the low bits of each of another's bytes, with no gaps between them.
spec fn is_squeezed(word: u64, spread: u64, cell_bits: Int) -> Bool {
  opaque
  cell_bits > 0 and every i in 0..64 {
    has_bit(word, i) == (i < 8 * cell_bits and has_bit(spread, i / cell_bits * 8 + i % cell_bits))
  }
}

// Says that each of a word's bytes fits in a cell.
spec fn is_spread(word: u64, cell_bits: Int) -> Bool {
  every k in 0..8 { byte_of(word, k) <= low_mask(cell_bits) }
}

proof fn eight_cells_are_pending(
  layout: Layout,
  bytes: [u8],
  values: [u64],
  cells: [u8],
  k: Int,
  word: u64,
) {
  require values.size == 64, cells.size == 64, 0 <= k < 8, 0 < layout.cell_bits <= 8
  require every j in 0..64 { cells[j] == layout.cell_of(values[j]) }
  require layout.encodes(bytes, values[..8 * k]),
    is_squeezed(word, cells.load_le64(8 * k), layout.cell_bits)
  claim layout.is_pending(bytes, k * layout.cell_bits, word, values[..8 * k + 8])

  eight = values[8 * k..8 * k + 8]
  offset = k * layout.cell_bits
  prove every i in 0..8 * bytes.size {
    layout.code_bit(values[..8 * k + 8], i)
      == (layout.code_bit(values[..8 * k], i) or has_bit(word, i - 8 * offset))
  } by {
    bit_of_squeezed(layout, eight, cells, 8 * k, word, i - 8 * offset)
  }
}

proof fn bit_of_squeezed(layout: Layout, eight: [u64], cells: [u8], at: Int, word: u64, i: Int) {
  require eight.size == 8, cells.size == 64, 0 <= at <= 56, 0 < layout.cell_bits <= 8
  require every j in 0..8 { cells[at + j] == layout.cell_of(eight[j]) }
  require is_squeezed(word, cells.load_le64(at), layout.cell_bits)
  claim has_bit(word, i) == layout.code_bit(eight, i)

  if 0 <= i < 8 * layout.cell_bits {
    position = i / layout.cell_bits
    k = i % layout.cell_bits
    bits.bit_of_word(cells, at, cells.load_le64(at), position * 8 + k)
  }
}
