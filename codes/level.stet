// One level of a run. It has a cell for each count that reaches it, which holds one chunk of that
// count and, unless it's the last level, a bit that says whether the count continues. A reader asks
// it two things, each in constant time: `cell` gives the cell at a position, and `rank` gives how
// many cells before it continue, which is the position of the count's next chunk in the next level.
//
// The rank directory has two tiers. Each block of 65,536 cells has the rank of its first cell, and
// each group of 64 has the rank of its first cell within its block, which fits in 16 bits. So a
// rank is two lookups and a population count over one group, and the directory adds a quarter of a
// bit to each cell. A last level has no directory.
//
// This file only reads a level. level/appending.stet makes one and adds to it, and
// level/spreading.stet gives continuation bits to one that was written without them.

part level/appending, level/spreading, proofs/directory

import masks
import parallel
import ./allowance
import ./bits
import ./coding { Layout, group_size, load_bits, max_width }
import ./tally { Tally, max_counts }

const block_groups = 1024
pub const block_size = block_groups * group_size

// A cell can start 7 bits into a byte, which leaves this many bits of a two-byte load. A cell that
// fits in them is called narrow.
const narrow_bits = 9

// read_cells takes this many cells from one load if they fit, since that fills a vector.
const cells_at_once = 4

// There's always an entry for the next cell, so rank works at the very end too.
pub type Level {
  pub readonly layout: Layout,
  pub readonly size: Size,
  bytes: List<u8>,
  group_ranks: List<u16>,
  block_ranks: List<Size>,
  pub readonly values: ProofOnly<List<u64>>,  // All that it has been given, whole.
} where size * layout.cell_bits / 8 + 8 <= bytes.size
  claim @values.size == @size and @layout.encodes(@bytes, @values)
  claim if @layout.continues() {
    @size / group_size < @group_ranks.size
  } else {
    @group_ranks.size == 0
  }
  claim has_group_ranks(@layout, @group_ranks, @values)
  claim has_block_ranks(@layout, @block_ranks, @values)

// Returns a chunk and its continuation bit. So it continues if it's above the largest chunk.
pub inline fn Level.cell(self, position: Size) -> u64 {
  require position < @size
  claim result == @layout.cell_of(@values[position])

  bit = position * @layout.cell_bits
  word = @load(bit)
  proof coding.cell_reads_back(@layout, @bytes, @values, position, word, 64 - bit % 8)
  word & @layout.cell_mask
}

// Returns how many positions narrow_cell can read, which is all of them or none.
pub fn Level.narrow_size(self) -> Size {
  if @layout.cell_bits <= narrow_bits { @size } else { 0 }
}

// Returns the same as cell, by a load of two bytes, which seldom has to wait for two cache lines.
pub inline fn Level.narrow_cell(self, position: Size) -> u64 {
  require position < @size, @layout.cell_bits <= narrow_bits
  claim result == @layout.cell_of(@values[position])

  bit = position * @layout.cell_bits
  word = u64(@bytes.load_le16(bit >> 3)) >> (bit & 7)
  proof bits.bits_of_narrow_load(@bytes, bit)
  proof coding.cell_reads_back(@layout, @bytes, @values, position, word, narrow_bits)
  word & @layout.cell_mask
}

// Returns how many cells continue before a position, which may be the end.
pub inline fn Level.rank(self, position: Size) -> Size {
  require position <= @size, @layout.continues()
  claim result == @layout.rank_in(@values, position)
  claim never panics
  claim terminates

  // It never scans, since it only loads from the position's own group.
  claim before Level.load(_, bit) {
    bit >= position / group_size * group_size * @layout.cell_bits
  }

  claim Level.load.calls.size <= group_size

  group = position / group_size
  var rank = @block_ranks[group / block_groups] + @group_ranks[group]
  proof unfold group_rank(@layout, @values, group)
  var bit = group * group_size * @layout.cell_bits
  end = position * @layout.cell_bits
  spec var counted = group * group_size
  spec stride_cells = @layout.stride / @layout.cell_bits
  prove stride_cells * @layout.cell_bits == @layout.stride
  while bit + @layout.stride < end {
    invariant 0 <= counted <= position and bit == counted * @layout.cell_bits
    invariant rank == @layout.rank_in(@values, counted)
    invariant Level.load.calls.size <= counted - group * group_size

    word = @load(bit)
    proof coding.marks_are_counted(@layout, @bytes, @values, word, counted, stride_cells)
    rank += (word & @layout.marks).count_ones()
    bit += @layout.stride
    spec counted += stride_cells
  }

  word = @load(bit)
  proof coding.marks_are_counted(@layout, @bytes, @values, word, counted, position - counted)
  rank + (word & @layout.marks & ((u64(1) << (end - bit)) - 1)).count_ones()
}

// Fills in the cells from a position on.
pub inline fn Level.read_cells(self, start: Size, edit cells: [u64]) {
  require start + cells.size <= @size
  claim every i in 0..cells.size { cells[i] == @layout.cell_of(@values[start + i]) }

  var done: Size = 0
  if cells_at_once * @layout.cell_bits <= load_bits {
    while done + cells_at_once <= cells.size {
      word = @load((start + done) * @layout.cell_bits)
      for k in 0..cells_at_once {
        invariant every i in 0..done + k { cells[i] == @layout.cell_of(@values[start + i]) }

        proof coding.later_cell_reads_back(@layout, @bytes, @values, start + done, word, k)
        cells[done + k] = (word >> (k * @layout.cell_bits)) & @layout.cell_mask
      }

      done += cells_at_once
    }
  }

  for k in done..cells.size { cells[k] = @cell(start + k) }
}

// Returns how many cells continue in a stretch. It reads just those, and not the directory.
pub inline fn Level.count_continuing(self, start: Size, end: Size) -> Size {
  require start <= end <= @size, @layout.continues()
  claim result == @layout.rank_in(@values, end) - @layout.rank_in(@values, start)
  claim result <= end - start

  step = @layout.stride / @layout.cell_bits
  var continuing: Size = 0, counted = start
  while counted + step < end {
    invariant start <= counted <= end and continuing <= counted - start
    invariant continuing == @layout.rank_in(@values, counted) - @layout.rank_in(@values, start)

    continuing += @count_in_load(counted, step)
    counted += step
  }

  continuing + @count_in_load(counted, end - counted)
}

inline fn Level.count_in_load(self, start: Size, cells: Size) -> Int {
  proved require @layout.continues(), start + cells <= @size
  proved require cells * @layout.cell_bits <= @layout.stride
  claim result == @layout.rank_in(@values, start + cells) - @layout.rank_in(@values, start)
  claim 0 <= result <= cells

  word = @load(start * @layout.cell_bits)
  proof coding.marks_are_counted(@layout, @bytes, @values, word, start, cells)
  proof coding.rank_rises(@layout, @values, start, start + cells)
  (word & @layout.marks & ((u64(1) << (cells * @layout.cell_bits)) - 1)).count_ones()
}

// Starts loading a cell into the cache. It's only a hint, so the position needn't have been
// checked.
pub fn Level.prefetch(self, position: Int) {
  @bytes.prefetch((position *% Int(@layout.cell_bits)) >> 3)
}

// Starts loading what else a rank query needs.
pub fn Level.prefetch_rank(self, position: Size) {
  group = position / group_size
  @group_ranks.prefetch(group)
  @prefetch(group * group_size)
}

pub fn Level.size_in_bytes(self) -> Int {
  @bytes.size + 2 * @group_ranks.size + 8 * @block_ranks.size
}

// Returns at least 57 bits, from any bit on.
inline fn Level.load(self, bit: Int) -> u64 {
  proved require 0 <= bit <= @size * @layout.cell_bits
  claim bits.has_bits_at(result, @bytes, bit, 64 - bit % 8)

  proof bits.bits_of_wide_load(@bytes, bit)
  @bytes.load_le64(bit >> 3) >> (bit & 7)
}

// A proof-only field can't be compared, so this compares all the others.
pub Level is Equal {
  fn equals(self, other: Level) -> Bool {
    @layout == other.layout
      and @size == other.size
      and @bytes == other.bytes
      and @group_ranks == other.group_ranks
      and @block_ranks == other.block_ranks
  }
}

pub spec fn Level.rest(self) -> [u64] { @layout.rest_of(@values) }

// Says that no value has lost its top, as one does if it doesn't fit in a last level.
pub spec fn Level.is_lossless(self) -> Bool {
  @layout.continues() or bits.all_fit(@values, @layout.width)
}

// Says that each level has just what's left of the values that continue from the one before it, and
// that nothing is left after the last.
pub spec fn are_linked(first: Level, later: [Level]) -> Bool {
  first.leads_to(later, 0) and every k in 0..later.size { later[k].leads_to(later, k + 1) }
}

pub spec fn Level.leads_to(self, later: [Level], next: Int) -> Bool {
  if 0 <= next < later.size {
    @layout.continues() and later[next].values == @rest()
  } else {
    not @layout.continues() and @is_lossless()
  }
}

// A group's rank within its block, or 0 if the values haven't reached it.
spec fn group_rank(layout: Layout, values: [u64], group: Int) -> Int {
  opaque

  claim if group * group_size > values.size or group == 0 { result == 0 }

  if group * group_size > values.size { return 0 }
  layout.rank_in(values, group * group_size)
    - layout.rank_in(values, group / block_groups * block_size)
}

spec fn has_group_ranks(layout: Layout, ranks: [u16], values: [u64]) -> Bool {
  opaque
  every group in 0..ranks.size { ranks[group] == group_rank(layout, values, group) }
}

spec fn has_block_ranks(layout: Layout, ranks: [Size], values: [u64]) -> Bool {
  ranks.size == (if layout.continues() { values.size / block_size + 1 } else { 0 })
    and every block in 0..ranks.size { ranks[block] == layout.rank_in(values, block * block_size) }
}

// In every level, rank agrees with counting the continuation bits one by one, each read from its
// own byte.
pub proof fn ranks_are_counts(level: Level, position: Size) {
  require level.layout.continues(), position <= level.size
  claim level.rank(position) == level.set_bits_before(position)

  set_bits_are_rank(level, position)
}

pub spec fn Level.set_bits_before(self, position: Int) -> Int {
  if position <= 0 { return 0 }
  bit = (position - 1) * @layout.cell_bits + @layout.width
  @set_bits_before(position - 1) + Int(bits.bit_at(@bytes, bit))
}
