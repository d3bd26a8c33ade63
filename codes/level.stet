// A sequence of cells that can say, in constant time, how many of them continue before a position.
//
// The rank directory has two tiers. Each block of 65,536 cells has the rank of its first cell, and
// each group of 64 has the rank of its first cell within its block, which fits in 16 bits. So a
// rank is two lookups and a population count over one group, and the directory adds a quarter of a
// bit to each cell. A last level has no directory.

part proofs/directory

import masks
import parallel
import ./bits
import ./layout as coding { Layout, group_size, load_bits, max_width }
import ./tally { Tally, max_counts }

const block_groups = 1024
pub const block_size = block_groups * group_size

// Continuation bits are added to this many cells at a time, whose copy takes under 2 MB.
const stretch_size = 4 * block_size

// A cell can start 7 bits into a byte, which leaves this many bits of a two-byte load.
const narrow_bits = 9

// read_cells takes this many cells from one load if they fit, since that fills a vector.
const cells_at_once = 4

// There's always an entry for the next cell, so rank works at the very end too.
pub type Level {
  pub readonly layout: Layout,
  pub readonly size: Size,
  bytes: List<u8>,
  group_ranks: List<u16>,
  block_ranks: List<Size>,
  pub readonly values: ProofOnly<List<u64>>,  // All that it has been given, whole.
} where size * layout.cell_bits / 8 + 8 <= bytes.size
  claim @values.size == @size and @layout.encodes(@bytes, @values)
  claim if @layout.continues() {
    @size / group_size < @group_ranks.size
  } else {
    @group_ranks.size == 0
  }
  claim has_group_ranks(@layout, @group_ranks, @values)
  claim has_block_ranks(@layout, @block_ranks, @values)

// A group's rank within its block, or 0 if the values haven't reached it.
spec fn group_rank(layout: Layout, values: [u64], group: Int) -> Int {
  opaque

  claim if group * group_size > values.size or group == 0 { result == 0 }

  if group * group_size > values.size { return 0 }
  layout.rank_in(values, group * group_size)
    - layout.rank_in(values, group / block_groups * block_size)
}

spec fn has_group_ranks(layout: Layout, ranks: [u16], values: [u64]) -> Bool {
  opaque
  every group in 0..ranks.size { ranks[group] == group_rank(layout, values, group) }
}

spec fn has_block_ranks(layout: Layout, ranks: [Size], values: [u64]) -> Bool {
  ranks.size == (if layout.continues() { values.size / block_size + 1 } else { 0 })
    and every block in 0..ranks.size { ranks[block] == layout.rank_in(values, block * block_size) }
}

// A proof-only field can't be compared, so this compares all the others.
pub Level is Equal {
  fn equals(self, other: Level) -> Bool {
    @layout == other.layout
      and @size == other.size
      and @bytes == other.bytes
      and @group_ranks == other.group_ranks
      and @block_ranks == other.block_ranks
  }
}

pub spec fn Level.rest(self) -> [u64] { @layout.rest_of(@values) }

// Says that no value has lost its top, as one does if it doesn't fit in a last level.
pub spec fn Level.is_lossless(self) -> Bool {
  @layout.continues() or bits.all_fit(@values, @layout.width)
}

// Says that each level has just what's left of the values that continue from the one before it, and
// that nothing is left after the last.
pub spec fn are_linked(first: Level, later: [Level]) -> Bool {
  first.leads_to(later, 0) and every k in 0..later.size { later[k].leads_to(later, k + 1) }
}

pub spec fn Level.leads_to(self, later: [Level], next: Int) -> Bool {
  if 0 <= next < later.size {
    @layout.continues() and later[next].values == @rest()
  } else {
    not @layout.continues() and @is_lossless()
  }
}

// Returns an empty level that has room for `capacity` cells.
pub fn Level.new(layout: Layout, capacity: Size) -> Level {
  claim result.size == 0 and result.layout == layout

  bytes = List.filled(layout.bytes_for(capacity), u8(0))
  var group_ranks = List<u16>(), block_ranks = List<Size>()
  if layout.continues() {
    group_ranks = List.filled(capacity / group_size + 1, u16(0))
    block_ranks.reserve_exact(capacity / block_size + 1)
    block_ranks.push(0)
  }

  Level { layout, size: 0, bytes, group_ranks, block_ranks, values: proof_only([]) }
}

// What one block adds to the rest and to the tally.
type Block { rest: List<u64>, tally: Tally }

spec fn Block.is_of(self, layout: Layout, values: [u64]) -> Bool {
  @rest == layout.rest_of(values) and @tally.values == values
}

// Does what extend does, but writes whole blocks on all cores. It also tallies the values, while
// they're in the cache.
pub fn Level.extend_on_cores(edit self, values: [u64], edit rest: List<u64>, edit tally: Tally) {
  require @size % block_size == 0
  proved require max(@size, tally.size) + values.size <= max_counts
  claim tally.values == old tally.values + values
  claim @size == old @size + values.size
  claim @values == old @values + values
  claim rest == old rest + @layout.rest_of(values)

  whole = values[..values.size / block_size * block_size]
  @make_room(@size + values.size)
  first_byte = @size / block_size * block_bytes(@layout)
  first_entry = @size / block_size * block_entries(@layout)
  spec (was, ranks_were) = (@bytes, @group_ranks)
  proof slice_has_ranks(@layout, ranks_were, first_entry, ranks_were.size, @values, [])
  proof coding.slice_encodes(@layout, was, first_byte, was.size, @values, [])
  edit bytes = @bytes[first_byte..]
  edit ranks = @group_ranks[first_entry..]
  blocks = write_blocks(@layout, whole, edit bytes, edit ranks)
  proof coding.slice_was_extended(@layout, was, @bytes, first_byte, was.size, @values, [], whole)
  proof ranks_were_extended(
    @layout,
    ranks_were,
    @group_ranks,
    first_entry,
    ranks_were.size,
    @values,
    [],
    whole,
  )

  rest.reserve(blocks.sum(block => block.rest.size))
  for k, block in take blocks {
    invariant rest == old rest + @layout.rest_of(whole[..k * block_size])
    invariant tally.values == old tally.values + whole[..k * block_size]
    invariant has_block_ranks(@layout, @block_ranks, @values + whole[..k * block_size])

    prove whole[..(k + 1) * block_size] == whole[..k * block_size] + block_of(whole, k)
    proof coding.rest_of_join(@layout, whole[..k * block_size], block_of(whole, k))
    spec (blocks_were, done) = (@block_ranks, @values + whole[..k * block_size])
    end_block(edit @block_ranks, block.rest.size)
    prove done[done.size / block_size * block_size..] + block_of(whole, k) == block_of(whole, k)
    proof block_was_added(@layout, blocks_were, @block_ranks, done, block_of(whole, k))
    rest.extend(block.rest)
    tally.merge(block.tally)
  }

  @size += whole.size
  @values = proof_only(@values + whole)
  tail = values[whole.size..]
  proof coding.rest_of_join(@layout, whole, tail)
  tally.add(tail)
  @extend(tail, edit rest)
}

spec fn block_of(values: [u64], k: Int) -> [u64] {
  require 0 <= k < values.size / block_size

  values[k * block_size..(k + 1) * block_size]
}

fn block_bytes(layout: Layout) -> Size { block_size / 8 * layout.cell_bits }

fn block_entries(layout: Layout) -> Size {
  if layout.continues() { block_groups } else { 0 }
}

// Writes and tallies whole blocks, each on any core. The bytes and the ranks begin at the first.
fn write_blocks(layout: Layout, values: [u64], edit bytes: [u8], edit ranks: [u16]) -> List<Block> {
  proved require values.size % block_size == 0, layout.has_room(bytes.size, values.size)
  proved require if layout.continues() {
    values.size / group_size <= ranks.size
  } else {
    ranks.size == 0
  }

  proved require layout.encodes(bytes, []), has_group_ranks(layout, ranks, [])
  claim layout.encodes(bytes, values), has_group_ranks(layout, ranks, values)
  claim result.size == values.size / block_size
  claim every k in 0..result.size { result[k].is_of(layout, block_of(values, k)) }

  (byte_count, entries) = (block_bytes(layout), block_entries(layout))
  var blocks = List.filled(values.size / block_size, Block { rest: [], tally: Tally.new() })
  prove blocks.size * byte_count <= bytes.size and blocks.size * entries <= ranks.size
  parallel.each_index(blocks.size, k => {
    invariant layout.encodes(bytes, values[..k * block_size])
    invariant has_group_ranks(layout, ranks, values[..k * block_size])
    invariant every j in 0..k { blocks[j].is_of(layout, block_of(values, j)) }
    invariant every j in k..blocks.size { blocks[j].is_of(layout, []) }

    proof block_fits(layout, k, blocks.size)
    part = values.chunk(k, block_size)
    spec (was, ranks_were) = (bytes, ranks)
    blocks[k].write(layout, part, edit bytes.chunk(k, byte_count), edit ranks.chunk(k, entries))
    proof block_has_cells(
      layout,
      values,
      k,
      was,
      bytes,
      k * byte_count,
      k * byte_count + byte_count,
    )
    proof block_has_ranks(layout, values, k, ranks_were, ranks, k * entries, k * entries + entries)
  })

  blocks
}

// A pass of a parallel loop can't be required to know what its bytes hold, so this claim and those
// of the functions that it calls start with an `if`.
fn Block.write(edit self, layout: Layout, values: [u64], edit bytes: [u8], edit ranks: [u16]) {
  require values.size == block_size
  proved require layout.has_room(bytes.size, block_size)
  proved require ranks.size == block_entries(layout)
  claim if layout.encodes(old bytes, []) { layout.encodes(bytes, values) }
  claim if has_group_ranks(layout, old ranks, []) { has_group_ranks(layout, ranks, values) }
  claim if (old self).is_of(layout, []) { @is_of(layout, values) }
  claim never panics
  claim terminates

  @tally = Tally.of(values)
  if layout.continues() { @rest.reserve_exact(@tally.longer_than(layout.width)) }
  _ = write_in_block(layout, values, 0, 0, edit bytes, edit ranks, edit @rest, proof_only([]))
}

// Appends the lowest chunk of each value, and pushes what's left of those that continue onto rest.
pub fn Level.extend(edit self, values: [u64], edit rest: List<u64>) {
  proved require @size + values.size <= max_counts
  claim @size == old @size + values.size
  claim @values == old @values + values
  claim rest == old rest + @layout.rest_of(values)

  var done: Size = 0
  while done < values.size {
    invariant done <= values.size and @values == old @values + values[..done]

    count = min(block_size - @size % block_size, values.size - done)
    @extend_in_block(values[done..done + count], edit rest)
    proof coding.rest_of_join(@layout, values[..done], values[done..done + count])
    done += count
  }
}

inline fn Level.extend_in_block(edit self, values: [u64], edit rest: List<u64>) {
  require @size % block_size + values.size <= block_size
  proved require @size + values.size <= max_counts
  claim @values == old @values + values
  claim rest == old rest + @layout.rest_of(values)

  @make_room(@size + values.size)
  (block, start) = (@size / block_size, @size % block_size)
  rank = if @layout.continues() { @rank(@size) - @block_ranks[block] } else { 0 }
  first_byte = block * block_bytes(@layout)
  spec (was, front, back) = (@bytes, @values[..block * block_size], @values[block * block_size..])
  first_entry = block * block_entries(@layout)
  spec (ranks_were, blocks_were) = (@group_ranks, @block_ranks)
  proof rank_since(@layout, @values, block * block_size)
  proof slice_has_ranks(@layout, ranks_were, first_entry, ranks_were.size, front, back)
  proof coding.slice_encodes(@layout, was, first_byte, was.size, front, back)
  edit bytes = @bytes[first_byte..]
  edit ranks = @group_ranks[first_entry..]
  end_rank = write_in_block(
    @layout,
    values,
    start,
    rank,
    edit bytes,
    edit ranks,
    edit rest,
    proof_only(back),
  )
  proof coding.slice_was_extended(@layout, was, @bytes, first_byte, was.size, front, back, values)
  if start + values.size == block_size { end_block(edit @block_ranks, end_rank) }
  proof ranks_were_extended(
    @layout, ranks_were, @group_ranks, first_entry, ranks_were.size, front, back, values,
  )
  proof block_was_added(@layout, blocks_were, @block_ranks, @values, values)
  @size += values.size
  @values = proof_only(@values + values)
}

// Gives each cell of a last level a continuation bit, which is clear. It grows the bytes and
// spreads the cells out within them, from the end back, so that it only holds one stretch of them
// twice.
pub fn Level.add_continuation_bits(edit self) {
  proved require not @layout.continues(), @layout.width <= max_width, @is_lossless()
  proved require @size <= max_counts
  claim @values == old @values and @layout.width == old @layout.width and @layout.continues()
  claim @rest() == (old self).rest()

  (narrow, wide) = (@layout, Layout.new(@layout.width, true))
  var end = @size, narrow_end = @bytes.size
  @bytes.grow_to(wide.bytes_for(@size), 0)
  var wide_end = @bytes.size
  for stretch in reverse 0..@size / stretch_size + 1 {
    invariant end == min(stretch * stretch_size, @size)
      and 0 <= narrow_end <= wide_end <= @bytes.size
    invariant if stretch * stretch_size <= @size {
      8 * wide_end == end * wide.cell_bits
    } else {
      wide_end == @bytes.size
    }

    // The cells before the end are still narrow, and those from there on are wide.
    invariant narrow.encodes(@bytes[..narrow_end], @values[..end])
      and wide.encodes(@bytes[wide_end..], @values[end..])

    start = stretch * stretch_size
    (narrow_start, wide_start) = (start / 8 * narrow.cell_bits, start / 8 * wide.cell_bits)
    proof coding.encoding_splits(narrow, @bytes[..narrow_end], narrow_start, @values[..end], start)
    cells = Level.of_cells(
      narrow,
      end - start,
      @bytes[narrow_start..narrow_end],
      proof_only(@values[start..end]),
    )
    cells.write_on_cores(wide, edit @bytes[wide_start..wide_end])
    proof coding.encodings_join(
      wide,
      @bytes[wide_start..],
      wide_end - wide_start,
      @values[start..],
      end - start,
    )
    (end, narrow_end, wide_end) = (start, narrow_start, wide_start)
  }

  @layout = wide
  @group_ranks = List.filled(@size / group_size + 1, u16(0))
  @block_ranks = List<Size>.filled(@size / block_size + 1, 0)
  proof ranks_are_zero(wide, @group_ranks, @block_ranks, @values)
}

// Returns a last level that has a copy of some cells.
fn Level.of_cells(layout: Layout, size: Size, cells: [u8], values: ProofOnly<List<u64>>) -> Level {
  proved require not layout.continues(), values.size == size, layout.encodes(cells, values)
  claim result.values == values and result.layout == layout

  var bytes = List<u8>()
  bytes.reserve_exact(layout.bytes_for(size))
  bytes.extend(cells)
  bytes.grow_to(layout.bytes_for(size), 0)
  proof coding.zeros_were_added(layout, cells, bytes, values)
  Level { layout, size, bytes, group_ranks: [], block_ranks: [], values }
}

// Overwrites some bytes with a last level's values, in another layout.
fn Level.write_on_cores(self, layout: Layout, edit bytes: [u8]) {
  proved require not @layout.continues(), @is_lossless(), layout.has_room(bytes.size, @size)
  claim layout.encodes(bytes, @values)

  bytes.fill(0)
  (blocks, byte_count) = (@size / block_size, block_bytes(layout))
  parallel.each_index(blocks, k => {
    spec was = bytes
    @write_part(layout, k * block_size, block_size, edit bytes.chunk(k, byte_count))
    proof block_has_cells(
      layout,
      @values,
      k,
      was,
      bytes,
      k * byte_count,
      k * byte_count + byte_count,
    )
  })

  (done, first_byte) = (blocks * block_size, blocks * byte_count)
  spec whole = bytes
  proof coding.slice_encodes(layout, whole, first_byte, whole.size, @values[..done], [])
  @write_part(layout, done, @size - done, edit bytes[first_byte..])
  proof coding.slice_was_extended(
    layout,
    whole,
    bytes,
    first_byte,
    whole.size,
    @values[..done],
    [],
    @values[done..],
  )
}

simd fn Level.write_part(self, layout: Layout, start: Size, count: Size, edit bytes: [u8]) {
  require start + count <= @size
  proved require not @layout.continues(), @is_lossless(), layout.has_room(bytes.size, count)
  spec was_empty = layout.encodes(old bytes, [])
  claim if was_empty { layout.encodes(bytes, @values[start..start + count]) }
  claim never panics
  claim terminates

  var group = [u64(0); group_size], done: Size = 0
  while done < count {
    size = min(group_size, count - done)
    @read_cells(start + done, edit group[..size])
    prove every k in 0..size { group[k] == @values[start + done + k] } by {
      coding.cell_parts(@layout, @values[start + done + k])
    }

    _ = layout.write(group[..size], edit bytes, done, proof_only(@values[start..start + done]))
    done += size
  }
}

// Frees the room that's left over from growing. A large list keeps its own, since pages that were
// never written take no memory, and shrinking it would hold two copies for a while.
pub fn Level.trim(edit self) {
  if @bytes.size < 2 << 20 { @bytes.shrink_to_fit() }
  @group_ranks.shrink_to_fit()
  @block_ranks.shrink_to_fit()
}

fn end_block(edit block_ranks: List<Size>, continuing: Size) {
  proved require (block_ranks.last() else 0) <= max_counts, continuing <= block_size

  if block_ranks.last() is some(rank) { block_ranks.push(rank + continuing) }
}

fn Level.make_room(edit self, cells: Size) {
  claim cells * @layout.cell_bits / 8 + 8 <= @bytes.size
  claim if @layout.continues() { cells / group_size < @group_ranks.size }

  @bytes.grow_to(@layout.bytes_for(cells), 0)
  proof coding.zeros_were_added(@layout, old @bytes, @bytes, @values)
  if @layout.continues() { @group_ranks.grow_to(cells / group_size + 1, 0) }
}

// Writes cells from a position in a block, given their rank within it, and returns the rank after
// them. The bytes and the ranks begin at the block's start.
simd fn write_in_block(
  layout: Layout,
  values: [u64],
  start: Size,
  start_rank: Size,
  edit bytes: [u8],
  edit group_ranks: [u16],
  edit rest: List<u64>,
  earlier: ProofOnly<List<u64>>,
) -> Size {
  require start + values.size <= block_size
  proved require layout.has_room(bytes.size, start + values.size)
  proved require if layout.continues() {
    min(start + values.size, block_size - 1) / group_size < group_ranks.size
  } else {
    group_ranks.size == 0
  }

  proved require earlier.size == start, start_rank == layout.rest_of(earlier).size
  spec had_ranks = has_group_ranks(layout, old group_ranks, earlier)
  claim if had_ranks { has_group_ranks(layout, group_ranks, earlier + values) }
  claim if layout.encodes(old bytes, earlier) { layout.encodes(bytes, earlier + values) }
  claim rest == old rest + layout.rest_of(values)
  claim result == start_rank + layout.rest_of(values).size
  claim never panics
  claim terminates

  var position = start, rank = start_rank, end = start + values.size
  while position < end {
    // The directory, the rest, the rank and the bytes are all those of the values so far.
    invariant if had_ranks {
      has_group_ranks(layout, group_ranks, earlier + values[..position - start])
    }

    invariant rest == old rest + layout.rest_of(values[..position - start])
    invariant rank == start_rank + layout.rest_of(values[..position - start]).size
    invariant if layout.encodes(old bytes, earlier) {
      layout.encodes(bytes, earlier + values[..position - start])
    }

    next = min(position / group_size * group_size + group_size, end)
    group = values[position - start..next - start]
    spec done = earlier + values[..position - start]
    continuing = layout.write(group, edit bytes, position, proof_only(done))
    proof coding.mask_is_counted(layout, continuing, group, 64)
    proof coding.rank_is_rest_size(layout, group, 64)
    rank += continuing.count_ones()
    push_rest(layout, group, continuing, edit rest)
    proof {
      prove values[..next - start] == values[..position - start] + group
      coding.rest_of_join(layout, values[..position - start], group)
      coding.rest_of_join(layout, earlier, values[..next - start])
    }

    spec ranks_were = group_ranks
    if layout.continues() and next % group_size == 0 and next < block_size {
      group_ranks[next / group_size] = u16(rank)
    }

    proof if had_ranks {
      group_was_added(layout, ranks_were, group_ranks, done, group, rank)
    }

    position = next
  }

  rank
}

// Pushes what's left of the values whose bits are set in the mask.
inline fn push_rest(layout: Layout, group: [u64], mask: u64, edit rest: List<u64>) {
  proved require group.size <= group_size, layout.is_mask_of(mask, group)
  claim rest == old rest + layout.rest_of(group)

  var left = mask
  spec var from = 0
  while left != 0 {
    invariant 0 <= from <= group.size and rest == old rest + layout.rest_of(group[..from])
    invariant every k in 0..64 { has_bit(left, k) == (k >= from and has_bit(mask, k)) }

    slot = masks.first_set_bit(left)
    proof coding.rest_skips(layout, group, from, slot)
    proof coding.rest_of_one_more(layout, group, slot)
    rest.push(group[slot] >> layout.width)
    left = masks.clear_first_set_bit(left)
    spec from = slot + 1
  }

  proof coding.rest_skips(layout, group, from, group.size)
}

// Returns a chunk and its continuation bit. So it continues if it's above the largest chunk.
pub inline fn Level.cell(self, position: Size) -> u64 {
  require position < @size
  claim result == @layout.cell_of(@values[position])

  bit = position * @layout.cell_bits
  word = @load(bit)
  proof coding.cell_reads_back(@layout, @bytes, @values, position, word, 64 - bit % 8)
  word & @layout.cell_mask
}

// Returns how many positions narrow_cell can read, which is all of them or none.
pub fn Level.narrow_size(self) -> Size {
  if @layout.cell_bits <= narrow_bits { @size } else { 0 }
}

// Returns the same as cell, by a load of two bytes, which seldom has to wait for two cache lines.
pub inline fn Level.narrow_cell(self, position: Size) -> u64 {
  require position < @size, @layout.cell_bits <= narrow_bits
  claim result == @layout.cell_of(@values[position])

  bit = position * @layout.cell_bits
  word = u64(@bytes.load_le16(bit >> 3)) >> (bit & 7)
  proof bits.bits_of_narrow_load(@bytes, bit)
  proof coding.cell_reads_back(@layout, @bytes, @values, position, word, narrow_bits)
  word & @layout.cell_mask
}

// Returns how many cells continue before a position, which may be the end.
pub inline fn Level.rank(self, position: Size) -> Size {
  require position <= @size, @layout.continues()
  claim result == @layout.rank_in(@values, position)
  claim never panics
  claim terminates

  // It never scans, since it only loads from the position's own group.
  claim before Level.load(_, bit) {
    bit >= position / group_size * group_size * @layout.cell_bits
  }

  claim Level.load.calls.size <= group_size

  group = position / group_size
  var rank = @block_ranks[group / block_groups] + @group_ranks[group]
  proof unfold group_rank(@layout, @values, group)
  var bit = group * group_size * @layout.cell_bits
  end = position * @layout.cell_bits
  spec var counted = group * group_size
  spec span_cells = @layout.span / @layout.cell_bits
  prove span_cells * @layout.cell_bits == @layout.span
  while bit + @layout.span < end {
    invariant 0 <= counted <= position and bit == counted * @layout.cell_bits
    invariant rank == @layout.rank_in(@values, counted)
    invariant Level.load.calls.size <= counted - group * group_size

    word = @load(bit)
    proof coding.marks_are_counted(@layout, @bytes, @values, word, counted, span_cells)
    rank += (word & @layout.marks).count_ones()
    bit += @layout.span
    spec counted += span_cells
  }

  word = @load(bit)
  proof coding.marks_are_counted(@layout, @bytes, @values, word, counted, position - counted)
  rank + (word & @layout.marks & ((u64(1) << (end - bit)) - 1)).count_ones()
}

// Fills in the cells from a position on.
pub inline fn Level.read_cells(self, start: Size, edit cells: [u64]) {
  require start + cells.size <= @size
  claim every i in 0..cells.size { cells[i] == @layout.cell_of(@values[start + i]) }

  var done: Size = 0
  if cells_at_once * @layout.cell_bits <= load_bits {
    while done + cells_at_once <= cells.size {
      word = @load((start + done) * @layout.cell_bits)
      for k in 0..cells_at_once {
        invariant every i in 0..done + k { cells[i] == @layout.cell_of(@values[start + i]) }

        proof coding.later_cell_reads_back(@layout, @bytes, @values, start + done, word, k)
        cells[done + k] = (word >> (k * @layout.cell_bits)) & @layout.cell_mask
      }

      done += cells_at_once
    }
  }

  for k in done..cells.size { cells[k] = @cell(start + k) }
}

// Returns how many cells continue in a stretch. It reads just those, and not the directory.
pub inline fn Level.count_continuing(self, start: Size, end: Size) -> Size {
  require start <= end <= @size, @layout.continues()
  claim result == @layout.rank_in(@values, end) - @layout.rank_in(@values, start)
  claim result <= end - start

  step = @layout.span / @layout.cell_bits
  var continuing: Size = 0, counted = start
  while counted + step < end {
    invariant start <= counted <= end and continuing <= counted - start
    invariant continuing == @layout.rank_in(@values, counted) - @layout.rank_in(@values, start)

    continuing += @count_in_load(counted, step)
    counted += step
  }

  continuing + @count_in_load(counted, end - counted)
}

inline fn Level.count_in_load(self, start: Size, cells: Size) -> Int {
  proved require @layout.continues(), start + cells <= @size
  proved require cells * @layout.cell_bits <= @layout.span
  claim result == @layout.rank_in(@values, start + cells) - @layout.rank_in(@values, start)
  claim 0 <= result <= cells

  word = @load(start * @layout.cell_bits)
  proof coding.marks_are_counted(@layout, @bytes, @values, word, start, cells)
  proof coding.rank_rises(@layout, @values, start, start + cells)
  (word & @layout.marks & ((u64(1) << (cells * @layout.cell_bits)) - 1)).count_ones()
}

// Starts loading a cell into the cache. It's only a hint, so the position needn't have been
// checked.
pub fn Level.prefetch(self, position: Int) {
  @bytes.prefetch((position *% Int(@layout.cell_bits)) >> 3)
}

// Starts loading what else a rank query needs.
pub fn Level.prefetch_rank(self, position: Size) {
  group = position / group_size
  @group_ranks.prefetch(group)
  @prefetch(group * group_size)
}

pub fn Level.size_in_bytes(self) -> Int {
  @bytes.size + 2 * @group_ranks.size + 8 * @block_ranks.size
}

// Returns at least 57 bits, from any bit on.
inline fn Level.load(self, bit: Int) -> u64 {
  proved require 0 <= bit <= @size * @layout.cell_bits
  claim bits.has_bits_at(result, @bytes, bit, 64 - bit % 8)

  proof bits.bits_of_wide_load(@bytes, bit)
  @bytes.load_le64(bit >> 3) >> (bit & 7)
}

// In every level, rank agrees with counting the continuation bits one by one, each read from its
// own byte.
pub proof fn ranks_are_counts(level: Level, position: Size) {
  require level.layout.continues(), position <= level.size
  claim level.rank(position) == level.set_bits_before(position)

  set_bits_are_rank(level, position)
}

pub spec fn Level.set_bits_before(self, position: Int) -> Int {
  if position <= 0 { return 0 }
  bit = (position - 1) * @layout.cell_bits + @layout.width
  @set_bits_before(position - 1) + Int(bits.bit_at(@bytes, bit))
}
