// A sequence of cells that can say, in constant time, how many of them continue before a position.
//
// The rank directory has two tiers. Each block of 65,536 cells has the rank of its first cell, and
// each group of 64 has the rank of its first cell within its block, which fits in 16 bits. So a
// rank is two lookups and a population count over one group, and the directory adds a quarter of a
// bit to each cell. A last level has no directory.

import masks
import parallel
import ./layout { Layout, group_size }
import ./tally { Tally }

const block_groups = 1024
pub const block_size = block_groups * group_size

// A cell can start 7 bits into a byte, which leaves this many bits of a two-byte load.
const narrow_bits = 9

// There's always an entry for the next cell, so rank works at the very end too.
pub type Level {
  pub readonly layout: Layout,
  pub readonly size: Size,
  bytes: List<u8>,
  group_ranks: List<u16>,
  block_ranks: List<Size>,
} where size * layout.cell_bits / 8 + 8 <= bytes.size

// Returns an empty level that has room for `capacity` cells.
pub fn Level.new(layout: Layout, capacity: Size) -> Level {
  claim result.size == 0

  bytes = List.filled(layout.bytes_for(capacity), u8(0))
  var level = Level { layout, size: 0, bytes, group_ranks: [], block_ranks: [] }
  if layout.continues() {
    level.group_ranks = List.filled(capacity / group_size + 1, u16(0))
    level.block_ranks.reserve_exact(capacity / block_size + 1)
    level.block_ranks.push(0)
  }

  level
}

// What one block adds to the rest and to the tally.
type Block { rest: List<u64>, tally: Tally }

// Does what extend does, but writes whole blocks on all cores. It also tallies the values, while
// they're in the cache.
pub fn Level.extend_on_cores(edit self, values: [u64], edit rest: List<u64>, edit tally: Tally) {
  require @size % block_size == 0
  claim @size == old @size + values.size

  @make_room(@size + values.size)
  layout = @layout
  block_bytes = block_size / 8 * layout.cell_bits
  block_entries = if layout.continues() { block_groups } else { 0 }
  edit bytes = @bytes[@size / block_size * block_bytes..]
  edit ranks = @group_ranks[@size / block_size * block_entries..]
  var blocks = List.filled(values.size / block_size, Block { rest: [], tally: Tally.new() })
  parallel.each_index(blocks.size, k => {
    part = values.chunk(k, block_size)
    edit block = blocks[k]
    block.tally.add(part)
    _ = write_in_block(
      layout,
      part,
      0,
      0,
      edit bytes.chunk(k, block_bytes),
      edit ranks.chunk(k, block_entries),
      edit block.rest,
    )
  })

  tail = values[blocks.size * block_size..]
  rest.reserve(blocks.sum(block => block.rest.size))
  for block in take blocks {
    @size += block_size
    @end_block(block.rest.size)
    rest.extend(block.rest)
    tally.merge(block.tally)
  }

  tally.add(tail)
  @extend(tail, edit rest)
}

// Appends the lowest chunk of each value, and pushes what's left of those that continue onto rest.
pub fn Level.extend(edit self, values: [u64], edit rest: List<u64>) {
  claim @size == old @size + values.size

  var done: Size = 0
  while done < values.size {
    start = @size % block_size
    count = min(block_size - start, values.size - done)
    @make_room(@size + count)
    block = @size / block_size
    rank = if @layout.continues() { @rank(@size) - @block_ranks[block] } else { 0 }
    edit bytes = @bytes[block * block_size / 8 * @layout.cell_bits..]
    edit ranks = @group_ranks[min(block * block_groups, @group_ranks.size)..]
    end_rank = write_in_block(
      @layout,
      values[done..done + count],
      start,
      rank,
      edit bytes,
      edit ranks,
      edit rest,
    )
    if start + count == block_size { @end_block(end_rank) }
    @size += count
    done += count
  }
}

// Frees the room that's left over from growing. A large list keeps its own, since pages that were
// never written take no memory, and shrinking it would hold two copies for a while.
pub fn Level.trim(edit self) {
  if @bytes.size < 4 << 20 { @bytes.shrink_to_fit() }
  @group_ranks.shrink_to_fit()
  @block_ranks.shrink_to_fit()
}

fn Level.end_block(edit self, continuing: Size) {
  if @block_ranks.last() is some(rank) { @block_ranks.push(rank + continuing) }
}

fn Level.make_room(edit self, cells: Size) {
  @bytes.grow_to(@layout.bytes_for(cells), 0)
  if @layout.continues() { @group_ranks.grow_to(cells / group_size + 1, 0) }
}

// Writes cells from a position in a block, given their rank within it, and returns the rank after
// them. The bytes and the ranks begin at the block's start.
simd fn write_in_block(
  layout: Layout,
  values: [u64],
  start: Size,
  start_rank: Size,
  edit bytes: [u8],
  edit group_ranks: [u16],
  edit rest: List<u64>,
) -> Size {
  require start + values.size <= block_size

  var position = start, rank = start_rank, end = start + values.size
  while position < end {
    next = min(position / group_size * group_size + group_size, end)
    group = values[position - start..next - start]
    var continuing = layout.write(group, edit bytes, position)
    rank += continuing.count_ones()
    while continuing != 0 {
      rest.push(group[masks.first_set_bit(continuing)] >> layout.width)
      continuing = masks.clear_first_set_bit(continuing)
    }

    if layout.continues() and next % group_size == 0 and next < block_size {
      group_ranks[next / group_size] = u16(rank)
    }

    position = next
  }

  rank
}

// Returns a chunk and its continuation bit. So it continues if it's above the largest chunk.
pub inline fn Level.cell(self, position: Size) -> u64 {
  require position < @size

  @load(position * @layout.cell_bits) & @layout.cell_mask
}

// Returns how many positions narrow_cell can read, which is all of them or none.
pub fn Level.narrow_size(self) -> Size {
  if @layout.cell_bits <= narrow_bits { @size } else { 0 }
}

// Returns the same as cell, by a load of two bytes, which seldom has to wait for two cache lines.
pub inline fn Level.narrow_cell(self, position: Size) -> u64 {
  require position < @size, @layout.cell_bits <= narrow_bits

  bit = position * @layout.cell_bits
  (u64(@bytes.load_le16(bit >> 3)) >> (bit & 7)) & @layout.cell_mask
}

// Returns how many cells continue before a position, which may be the end.
pub inline fn Level.rank(self, position: Size) -> Size {
  require position <= @size, @layout.continues()

  group = position / group_size
  var rank = @block_ranks[group / block_groups] + @group_ranks[group]
  var bit = group * group_size * @layout.cell_bits
  end = position * @layout.cell_bits
  while bit + @layout.span < end {
    rank += (@load(bit) & @layout.marks).count_ones()
    bit += @layout.span
  }

  rank + (@load(bit) & @layout.marks & ((u64(1) << (end - bit)) - 1)).count_ones()
}

// Starts loading a cell into the cache. It's only a hint, so the position needn't have been
// checked.
pub fn Level.prefetch(self, position: Int) {
  @bytes.prefetch((position *% Int(@layout.cell_bits)) >> 3)
}

// Starts loading what else a rank query needs.
pub fn Level.prefetch_rank(self, position: Size) {
  group = position / group_size
  @group_ranks.prefetch(group)
  @prefetch(group * group_size)
}

pub fn Level.size_in_bytes(self) -> Int {
  @bytes.size + 2 * @group_ranks.size + 8 * @block_ranks.size
}

// Returns at least 57 bits, from any bit on.
inline fn Level.load(self, bit: Int) -> u64 { @bytes.load_le64(bit >> 3) >> (bit & 7) }

// Says that rank agrees with counting the continuation bits one by one, each read from its own
// byte.
pub spec fn Level.ranks_are_counts(self) -> Bool {
  not @layout.continues()
    or (@rank(0) == 0 and every position in 0..@size {
      bit = position * @layout.cell_bits + @layout.width
      @rank(position + 1) == @rank(position) + Int((@bytes[bit / 8] >> (bit % 8)) & 1)
    })
}
