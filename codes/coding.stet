// How a level stores its chunks. Each is in a cell, with its continuation bit just above it, so
// that one load gives a reader both. Cells are packed lowest bit first, with no gaps.

part proofs/continuing, proofs/encoding, proofs/writing

import masks
import ./bits { bit_at, low_mask }

// Cells are written this many at a time, which always fills whole words.
pub const group_size = 64

// A cell can start 7 bits into a byte, which leaves this many bits of a 64-bit load.
pub const load_bits = 57

// The widest chunk that has room for a continuation bit.
pub const max_width = load_bits - 1

// Each level but the first takes at least one of a count's 64 bits.
pub const max_levels = 65

// A last level may also hold whole words, since those always start at a byte.
pub type Width = Int where 0 <= it <= 64 and (it <= max_width or it == 64)

pub type Layout {
  pub readonly width: Width,
  pub readonly cell_bits: Int where 0 <= it <= 64,
  pub readonly largest: u64,  // The largest chunk, which is also the mask for one.
  pub readonly cell_mask: u64,
  pub readonly stride: Int where 0 < it <= load_bits,  // The bits of the whole cells in one load.
  pub readonly marks: u64,                             // The continuation bits among those.
}
  claim @cell_bits == @width or (@cell_bits == @width + 1 and @width <= max_width)
  claim @largest == low_mask(@width) and @cell_mask == low_mask(@cell_bits)
  claim @marks & low_mask(@stride) == @marks
  claim if @cell_bits > @width {
    @stride % @cell_bits == 0
      and every k in 0..@stride { has_bit(@marks, k) == (k % @cell_bits == @width) }
  }

// Says that a value has another chunk after the one in this level.
pub spec fn Layout.goes_on(self, value: u64) -> Bool { @cell_bits > @width and value > @largest }

// How many of the values before a position go on, counted one by one.
pub spec fn Layout.rank_in(self, values: [u64], position: Int) -> Int {
  claim 0 <= result <= max(position, 0)

  if position <= 0 { return 0 }
  @rank_in(values, position - 1) + Int(position <= values.size and @goes_on(values[position - 1]))
}

// What's left for the next level.
pub spec fn Layout.rest_of(self, values: [u64]) -> [u64] {
  opaque

  claim result.size <= values.size

  if @cell_bits == @width { return [] }
  values.filter(value => @goes_on(value)).map(value => value >> @width)
}

// A value's lowest chunk, with its continuation bit.
pub spec fn Layout.cell_of(self, value: u64) -> u64 {
  opaque
  (value & @largest) | if @goes_on(value) { u64(1) <<% @width } else { 0 }
}

// One bit of some values' cells, when those are laid end to end.
pub spec fn Layout.code_bit(self, values: [u64], i: Int) -> Bool {
  opaque

  claim if result { 0 <= i < values.size * @cell_bits }

  0 <= i < values.size * @cell_bits and has_bit(@cell_of(values[i / @cell_bits]), i % @cell_bits)
}

// Says that the bytes hold these values' cells, followed by zeros.
pub spec fn Layout.encodes(self, bytes: [u8], values: [u64]) -> Bool {
  opaque
  values.size * @cell_bits <= 8 * bytes.size
    and every i in 0..8 * bytes.size { bit_at(bytes, i) == @code_bit(values, i) }
}

// Says that this many cells fit in the bytes' whole words.
pub spec fn Layout.has_room(self, byte_count: Int, cells: Int) -> Bool {
  cells * @cell_bits <= byte_count / 8 * 64
}

// Says that levels with these layouts can hold any count of this many bits.
pub spec fn can_hold(layouts: [Layout], length: Int) -> Bool {
  0 < layouts.size <= max_levels
    and layouts.sum(layout => layout.width) >= length
    and every k in 0..layouts.size { layouts[k].continues() == (k < layouts.size - 1) }
}

// A level that isn't the last has continuation bits.
pub fn Layout.new(width: Width, continues: Bool) -> Layout {
  require width <= max_width or not continues

  cell_bits = width + Int(continues)
  var stride = load_bits, marks = u64(0)
  if continues {
    stride -= load_bits % cell_bits
    for cell in 0..stride / cell_bits {
      invariant marks & low_mask(stride) == marks
      invariant every k in 0..64 {
        has_bit(marks, k) == (k / cell_bits < cell and k % cell_bits == width)
      }

      marks |= u64(1) << (cell * cell_bits + width)
    }
  }

  Layout {
    width,
    cell_bits,
    largest: low_bits(width),
    cell_mask: low_bits(cell_bits),
    stride,
    marks,
  }
}

// Returns a layout that loses nothing, however long the counts that are still to come.
pub fn Layout.lossless(width: Width) -> Layout { Layout.new(width, continues: width <= max_width) }

pub fn Layout.continues(self) -> Bool { @cell_bits > @width }

// Returns the number of bytes for some cells. With eight to spare, even the last can be read and
// written as a whole word.
pub fn Layout.bytes_for(self, cells: Size) -> Int { cells * @cell_bits / 8 + 8 }

// Writes the cells of up to 64 values, after those of the earlier ones. Returns a bit for each
// value, which is set if it continues.
pub inline fn Layout.write(
  self,
  values: [u64],
  edit bytes: [u8],
  position: Size,
  earlier: ProofOnly<List<u64>>,
) -> u64 {
  require values.size <= group_size
  proved require values.size > 0, @has_room(bytes.size, position + values.size)
  spec was_valid = earlier.size == position and @encodes(old bytes, earlier)
  claim if was_valid { @encodes(bytes, earlier + values) }
  claim @is_mask_of(result, values)

  if @cell_bits == 0 { return 0 }
  start = position / 8 * @cell_bits
  if @cell_bits <= 8
      and values.size == group_size
      and position % 8 == 0
      and start + 64 <= bytes.size {
    proof if was_valid { slice_encodes(self, bytes, start, start + 64, earlier, []) }
    continuing = @write_byte_cells(values, edit bytes[start..start + 64])
    proof if was_valid {
      slice_was_extended(self, old bytes, bytes, start, start + 64, earlier, [], values)
    }

    return continuing
  }

  @write_one_by_one(values, edit bytes, position, earlier)
}

// Says that a mask has a bit set for just those values that go on.
pub spec fn Layout.is_mask_of(self, mask: u64, values: [u64]) -> Bool {
  every k in 0..64 {
    has_bit(mask, k) == (k < values.size and @goes_on(values[k]))
  }
}

// Makes a vector of cells with one in each byte, and then closes the gaps within each word of it.
// Those words are stored whole, so it may also write zeros after the last cell.
inline fn Layout.write_byte_cells(self, values: [u64], edit bytes: [u8]) -> u64 {
  require values.size == group_size, bytes.size == 64, @cell_bits <= 8
  proved require @cell_bits > 0
  spec was_valid = @encodes(old bytes, [])
  claim if was_valid { @encodes(bytes, values) }
  claim @is_mask_of(result, values)

  var cells = [u8(0); group_size]
  for k in 0..group_size {
    invariant every j in 0..k { cells[j] == @cell_of(values[j]) and cells[j] <= @cell_mask }

    cells[k] = u8.wrap(@cell_for(values[k]))
  }

  var words = [u64(0); 8]
  for k in 0..8 { words[k] = cells.load_le64(8 * k) }

  for k in 0..8 {
    invariant every j in k..8 { words[j] == cells.load_le64(8 * j) }
    invariant every j in 0..k { is_squeezed(words[j], cells.load_le64(8 * j), @cell_bits) }

    words[k] = close_gaps(words[k], @cell_bits)
  }

  for k in 0..8 {
    spec was = bytes
    bytes.store_le64(k * @cell_bits, words[k])
    proof if was_valid {
      eight_cells_are_pending(self, was, values, cells, k, words[k])
    }

    proof if was_valid {
      word_was_stored(self, was, bytes, k * @cell_bits, words[k], values[..8 * k + 8])
    }
  }

  largest = u8.wrap(@largest)
  prove every k in 0..64 { (cells[k] > largest) == @goes_on(values[k]) } by {
    cell_parts(self, values[k])
  }

  masks.bitmask_x64(k => cells[k] > largest)
}

// Turns a word with a cell in each byte into one whose cells are side by side.
inline fn close_gaps(word: u64, cell_bits: Int) -> u64 {
  proved require 0 < cell_bits <= 8, is_spread(word, cell_bits)
  claim is_squeezed(result, word, cell_bits)

  pairs = join_halves(word, 0x00ff_00ff_00ff_00ff, 8 - cell_bits)
  fours = join_halves(pairs, 0x0000_ffff_0000_ffff, 2 * (8 - cell_bits))
  join_halves(fours, 0x0000_0000_ffff_ffff, 4 * (8 - cell_bits))
}

// Moves each field that's outside the mask down, across the gap to the field below it.
inline fn join_halves(word: u64, lower: u64, gap: Int) -> u64 {
  (word & lower) | ((word & ~lower) >> gap)
}

// Vectors make the cells, which are then added to a word one at a time.
inline fn Layout.write_one_by_one(
  self,
  values: [u64],
  edit bytes: [u8],
  position: Size,
  earlier: ProofOnly<List<u64>>,
) -> u64 {
  require values.size <= group_size
  proved require values.size > 0, @cell_bits > 0, @has_room(bytes.size, position + values.size)
  spec was_valid = earlier.size == position and @encodes(old bytes, earlier)
  claim if was_valid { @encodes(bytes, earlier + values) }
  claim @is_mask_of(result, values)

  var cells = [u64(0); group_size]
  for k, value in values { cells[k] = @cell_for(value) }

  var offset = position * @cell_bits / 64 * 8, filled = position * @cell_bits % 64
  var word = bytes.load_le64(offset)
  proof if was_valid { word_was_loaded(self, bytes, offset, earlier) }
  for k, cell in cells[..values.size] {
    invariant 0 <= filled < 64
      and offset % 8 == 0
      and 8 * offset + filled == (position + k) * @cell_bits
    invariant if was_valid { @is_pending(bytes, offset, word, earlier + values[..k]) }

    spec (was, word_was, done) = (bytes, word, earlier + values[..k])
    word |= cell <<% filled
    if filled + @cell_bits >= 64 {
      bytes.store_le64(offset, word)
      proof if was_valid {
        cell_fills_word(self, was, bytes, offset, word_was, filled, done, values[k])
      }

      offset += 8
      word = (cell >> 1) >> (63 - filled)
    }

    filled = (filled + @cell_bits) & 63
  }

  spec unfinished = bytes
  if filled > 0 { bytes.store_le64(offset, word) }
  proof if was_valid {
    word_was_stored(self, unfinished, bytes, offset, word, earlier + values)
  }

  prove every k in 0..values.size { (cells[k] > @largest) == @goes_on(values[k]) }

  masks.bitmask_x64(k => cells[k] > @largest)
}

inline fn Layout.cell_for(self, value: u64) -> u64 {
  claim result == @cell_of(value) and result <= @cell_mask

  if value > @largest { (value & @largest) | (@cell_mask ^ @largest) } else { value }
}

fn low_bits(count: Int) -> u64 {
  require 0 <= count <= 64

  if count == 64 { u64.max_value() } else { (u64(1) << count) - 1 }
}
