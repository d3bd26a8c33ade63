// How a level stores its chunks. Each is in a cell, with its continuation bit just above it, so
// that one load gives a reader both. Cells are packed lowest bit first, with no gaps.

import masks

// Cells are written this many at a time, which always fills whole words.
pub const group_size = 64

// A cell can start 7 bits into a byte, which leaves this many bits of a 64-bit load.
const load_bits = 57

// The widest chunk that has room for a continuation bit.
pub const max_width = load_bits - 1

// A last level may also hold whole words, since those always start at a byte.
pub type Width = Int where 0 <= it <= 64 and (it <= max_width or it == 64)

pub type Layout {
  pub readonly width: Width,
  pub readonly cell_bits: Int where 0 <= it <= 64,
  pub readonly largest: u64,  // The largest chunk, which is also the mask for one.
  pub readonly cell_mask: u64,
  pub readonly span: Int where 0 < it <= load_bits,  // The bits of the whole cells in one load.
  pub readonly marks: u64,                           // The continuation bits among those.
}

// A level that isn't the last has continuation bits.
pub fn Layout.new(width: Width, continues: Bool) -> Layout {
  require width <= max_width or not continues

  cell_bits = width + Int(continues)
  var span = load_bits, marks = u64(0)
  if continues {
    span -= load_bits % cell_bits
    for bit in width..span by cell_bits { marks |= u64(1) << bit }
  }

  Layout { width, cell_bits, largest: low_bits(width), cell_mask: low_bits(cell_bits), span, marks }
}

pub fn Layout.continues(self) -> Bool { @cell_bits > @width }

// Returns the number of bytes for some cells. With eight to spare, even the last can be read and
// written as a whole word.
pub fn Layout.bytes_for(self, cells: Size) -> Size { cells * @cell_bits / 8 + 8 }

// Writes the cells of up to 64 values, from a position that no cell has been written at or after.
// Returns a bit for each value, which is set if it continues.
pub inline fn Layout.write(self, values: [u64], edit bytes: [u8], position: Size) -> u64 {
  require values.size <= group_size

  if @cell_bits == 0 { return 0 }
  start = position / 8 * @cell_bits
  if @cell_bits <= 8
      and values.size == group_size
      and position % 8 == 0
      and start + 64 <= bytes.size {
    return @write_narrow_group(values, edit bytes[start..start + 64])
  }

  @write_one_by_one(values, edit bytes, position)
}

// Makes a vector of cells with one in each byte, and then closes the gaps within each word of it.
// Those words are stored whole, so it may also write zeros after the last cell.
inline fn Layout.write_narrow_group(self, values: [u64], edit bytes: [u8]) -> u64 {
  require values.size == group_size, bytes.size == 64, @cell_bits <= 8

  var cells = [u8(0); group_size]
  for k in 0..group_size { cells[k] = u8.wrap(@cell_for(values[k])) }

  var words = [u64(0); 8]
  for k in 0..8 { words[k] = cells.load_le64(8 * k) }
  for k in 0..8 {
    pairs = join_halves(words[k], 0x00ff_00ff_00ff_00ff, 8 - @cell_bits)
    fours = join_halves(pairs, 0x0000_ffff_0000_ffff, 2 * (8 - @cell_bits))
    words[k] = join_halves(fours, 0x0000_0000_ffff_ffff, 4 * (8 - @cell_bits))
  }

  for k in 0..8 { bytes.store_le64(k * @cell_bits, words[k]) }
  largest = u8.wrap(@largest)
  masks.bitmask_x64(k => cells[k] > largest)
}

// Moves each field that's outside the mask down, across the gap to the field below it.
inline fn join_halves(word: u64, lower: u64, gap: Int) -> u64 {
  (word & lower) | ((word & ~lower) >> gap)
}

// Vectors make the cells, which are then added to a word one at a time.
inline fn Layout.write_one_by_one(self, values: [u64], edit bytes: [u8], position: Size) -> u64 {
  require values.size <= group_size

  var cells = [u64(0); group_size]
  for k, value in values { cells[k] = @cell_for(value) }

  var offset = position * @cell_bits / 64 * 8, filled = position * @cell_bits % 64
  var word = bytes.load_le64(offset)
  for cell in cells[..values.size] {
    word |= cell <<% filled
    if filled + @cell_bits >= 64 {
      bytes.store_le64(offset, word)
      offset += 8
      word = (cell >> 1) >> (63 - filled)
    }

    filled = (filled + @cell_bits) & 63
  }

  if filled > 0 { bytes.store_le64(offset, word) }
  masks.bitmask_x64(k => cells[k] > @largest)
}

inline fn Layout.cell_for(self, value: u64) -> u64 {
  if value > @largest { (value & @largest) | (@cell_mask ^ @largest) } else { value }
}

fn low_bits(count: Int) -> u64 {
  if count == 64 { u64.max_value() } else { (u64(1) << count) - 1 }
}
