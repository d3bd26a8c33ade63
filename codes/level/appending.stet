// Makes a level, and appends values to it. `extend` takes any number, on one core, and
// `extend_on_cores` shares whole blocks among them all. Both write cells by `write_in_block`, which
// is below with the other helpers that they share.

part of level

// Returns an empty level that has room for `capacity` cells.
pub fn Level.new(layout: Layout, capacity: Size) -> Level {
  claim result.size == 0 and result.layout == layout

  bytes = List.filled(layout.bytes_for(capacity), u8(0))
  var group_ranks = List<u16>(), block_ranks = List<Size>()
  if layout.continues() {
    group_ranks = List.filled(capacity / group_size + 1, u16(0))
    block_ranks.reserve_exact(capacity / block_size + 1)
    block_ranks.push(0)
  }

  Level { layout, size: 0, bytes, group_ranks, block_ranks, values: proof_only([]) }
}

// Frees the room that's left over from growing, unless the copy would overspend README.md's 8 MB.
pub fn Level.trim(edit self) {
  if @bytes.size < allowance.level_trim_limit { @bytes.shrink_to_fit() }
  @group_ranks.shrink_to_fit()
  @block_ranks.shrink_to_fit()
}

// Appends the lowest chunk of each value, and pushes what's left of those that continue onto rest.
pub fn Level.extend(edit self, values: [u64], edit rest: List<u64>) {
  proved require @size + values.size <= max_counts
  claim @size == old @size + values.size
  claim @values == old @values + values
  claim rest == old rest + @layout.rest_of(values)

  var done: Size = 0
  while done < values.size {
    invariant done <= values.size and @values == old @values + values[..done]

    count = min(block_size - @size % block_size, values.size - done)
    @extend_in_block(values[done..done + count], edit rest)
    proof coding.rest_of_join(@layout, values[..done], values[done..done + count])
    done += count
  }
}

inline fn Level.extend_in_block(edit self, values: [u64], edit rest: List<u64>) {
  require @size % block_size + values.size <= block_size
  proved require @size + values.size <= max_counts
  claim @values == old @values + values
  claim rest == old rest + @layout.rest_of(values)

  @make_room(@size + values.size)
  (block, start) = (@size / block_size, @size % block_size)
  rank = if @layout.continues() { @rank(@size) - @block_ranks[block] } else { 0 }
  first_byte = block * block_bytes(@layout)
  spec (was, front, back) = (@bytes, @values[..block * block_size], @values[block * block_size..])
  first_entry = block * block_entries(@layout)
  spec (ranks_were, blocks_were) = (@group_ranks, @block_ranks)
  proof rank_since(@layout, @values, block * block_size)
  proof slice_has_ranks(@layout, ranks_were, first_entry, ranks_were.size, front, back)
  proof coding.slice_encodes(@layout, was, first_byte, was.size, front, back)
  edit bytes = @bytes[first_byte..]
  edit ranks = @group_ranks[first_entry..]
  end_rank = write_in_block(
    @layout,
    values,
    start,
    rank,
    edit bytes,
    edit ranks,
    edit rest,
    proof_only(back),
  )
  proof coding.slice_was_extended(@layout, was, @bytes, first_byte, was.size, front, back, values)
  if start + values.size == block_size { end_block(edit @block_ranks, end_rank) }
  proof ranks_were_extended(
    @layout, ranks_were, @group_ranks, first_entry, ranks_were.size, front, back, values,
  )
  proof block_was_added(@layout, blocks_were, @block_ranks, @values, values)
  @size += values.size
  @values = proof_only(@values + values)
}

// What one block adds to the rest and to the tally.
type Block { rest: List<u64>, tally: Tally }

spec fn Block.is_of(self, layout: Layout, values: [u64]) -> Bool {
  @rest == layout.rest_of(values) and @tally.values == values
}

// Does what extend does, but writes whole blocks on all cores. It also tallies the values, while
// they're in the cache.
pub fn Level.extend_on_cores(edit self, values: [u64], edit rest: List<u64>, edit tally: Tally) {
  require @size % block_size == 0
  proved require max(@size, tally.size) + values.size <= max_counts
  claim tally.values == old tally.values + values
  claim @size == old @size + values.size
  claim @values == old @values + values
  claim rest == old rest + @layout.rest_of(values)

  whole = values[..values.size / block_size * block_size]
  @make_room(@size + values.size)
  first_byte = @size / block_size * block_bytes(@layout)
  first_entry = @size / block_size * block_entries(@layout)
  spec (was, ranks_were) = (@bytes, @group_ranks)
  proof slice_has_ranks(@layout, ranks_were, first_entry, ranks_were.size, @values, [])
  proof coding.slice_encodes(@layout, was, first_byte, was.size, @values, [])
  edit bytes = @bytes[first_byte..]
  edit ranks = @group_ranks[first_entry..]
  blocks = write_blocks(@layout, whole, edit bytes, edit ranks)
  proof coding.slice_was_extended(@layout, was, @bytes, first_byte, was.size, @values, [], whole)
  proof ranks_were_extended(
    @layout,
    ranks_were,
    @group_ranks,
    first_entry,
    ranks_were.size,
    @values,
    [],
    whole,
  )

  rest.reserve(blocks.sum(block => block.rest.size))
  for k, block in take blocks {
    invariant rest == old rest + @layout.rest_of(whole[..k * block_size])
    invariant tally.values == old tally.values + whole[..k * block_size]
    invariant has_block_ranks(@layout, @block_ranks, @values + whole[..k * block_size])

    prove whole[..(k + 1) * block_size] == whole[..k * block_size] + block_of(whole, k)
    proof coding.rest_of_join(@layout, whole[..k * block_size], block_of(whole, k))
    spec (blocks_were, done) = (@block_ranks, @values + whole[..k * block_size])
    end_block(edit @block_ranks, block.rest.size)
    prove done[done.size / block_size * block_size..] + block_of(whole, k) == block_of(whole, k)
    proof block_was_added(@layout, blocks_were, @block_ranks, done, block_of(whole, k))
    rest.extend(block.rest)
    tally.merge(block.tally)
  }

  @size += whole.size
  @values = proof_only(@values + whole)
  tail = values[whole.size..]
  proof coding.rest_of_join(@layout, whole, tail)
  tally.add(tail)
  @extend(tail, edit rest)
}

// Writes and tallies whole blocks, each on any core. The bytes and the ranks begin at the first.
fn write_blocks(layout: Layout, values: [u64], edit bytes: [u8], edit ranks: [u16]) -> List<Block> {
  proved require values.size % block_size == 0, layout.has_room(bytes.size, values.size)
  proved require if layout.continues() {
    values.size / group_size <= ranks.size
  } else {
    ranks.size == 0
  }

  proved require layout.encodes(bytes, []), has_group_ranks(layout, ranks, [])
  claim layout.encodes(bytes, values), has_group_ranks(layout, ranks, values)
  claim result.size == values.size / block_size
  claim every k in 0..result.size { result[k].is_of(layout, block_of(values, k)) }

  (byte_count, entries) = (block_bytes(layout), block_entries(layout))
  var blocks = List.filled(values.size / block_size, Block { rest: [], tally: Tally.new() })
  prove blocks.size * byte_count <= bytes.size and blocks.size * entries <= ranks.size
  parallel.each_index(blocks.size, k => {
    invariant layout.encodes(bytes, values[..k * block_size])
    invariant has_group_ranks(layout, ranks, values[..k * block_size])
    invariant every j in 0..k { blocks[j].is_of(layout, block_of(values, j)) }
    invariant every j in k..blocks.size { blocks[j].is_of(layout, []) }

    proof block_fits(layout, k, blocks.size)
    part = values.chunk(k, block_size)
    spec (was, ranks_were) = (bytes, ranks)
    blocks[k].write(layout, part, edit bytes.chunk(k, byte_count), edit ranks.chunk(k, entries))
    proof block_has_cells(
      layout,
      values,
      k,
      was,
      bytes,
      k * byte_count,
      k * byte_count + byte_count,
    )
    proof block_has_ranks(layout, values, k, ranks_were, ranks, k * entries, k * entries + entries)
  })

  blocks
}

// A pass of a parallel loop can't be required to know what its bytes hold, so this claim and those
// of the functions that it calls start with an `if`.
fn Block.write(edit self, layout: Layout, values: [u64], edit bytes: [u8], edit ranks: [u16]) {
  require values.size == block_size
  proved require layout.has_room(bytes.size, block_size)
  proved require ranks.size == block_entries(layout)
  claim if layout.encodes(old bytes, []) { layout.encodes(bytes, values) }
  claim if has_group_ranks(layout, old ranks, []) { has_group_ranks(layout, ranks, values) }
  claim if (old self).is_of(layout, []) { @is_of(layout, values) }
  claim never panics
  claim terminates

  @tally = Tally.of(values)
  if layout.continues() { @rest.reserve_exact(@tally.longer_than(layout.width)) }
  _ = write_in_block(layout, values, 0, 0, edit bytes, edit ranks, edit @rest, proof_only([]))
}

fn end_block(edit block_ranks: List<Size>, continuing: Size) {
  proved require (block_ranks.last() else 0) <= max_counts, continuing <= block_size

  if block_ranks.last() is some(rank) { block_ranks.push(rank + continuing) }
}

fn Level.make_room(edit self, cells: Size) {
  claim cells * @layout.cell_bits / 8 + 8 <= @bytes.size
  claim if @layout.continues() { cells / group_size < @group_ranks.size }

  @bytes.grow_to(@layout.bytes_for(cells), 0)
  proof coding.zeros_were_added(@layout, old @bytes, @bytes, @values)
  if @layout.continues() { @group_ranks.grow_to(cells / group_size + 1, 0) }
}

// Writes cells from a position in a block, given their rank within it, and returns the rank after
// them. The bytes and the ranks begin at the block's start.
simd fn write_in_block(
  layout: Layout,
  values: [u64],
  start: Size,
  start_rank: Size,
  edit bytes: [u8],
  edit group_ranks: [u16],
  edit rest: List<u64>,
  earlier: ProofOnly<List<u64>>,
) -> Size {
  require start + values.size <= block_size
  proved require layout.has_room(bytes.size, start + values.size)
  proved require if layout.continues() {
    min(start + values.size, block_size - 1) / group_size < group_ranks.size
  } else {
    group_ranks.size == 0
  }

  proved require earlier.size == start, start_rank == layout.rest_of(earlier).size
  spec had_ranks = has_group_ranks(layout, old group_ranks, earlier)
  claim if had_ranks { has_group_ranks(layout, group_ranks, earlier + values) }
  claim if layout.encodes(old bytes, earlier) { layout.encodes(bytes, earlier + values) }
  claim rest == old rest + layout.rest_of(values)
  claim result == start_rank + layout.rest_of(values).size
  claim never panics
  claim terminates

  var position = start, rank = start_rank, end = start + values.size
  while position < end {
    // The directory, the rest, the rank and the bytes are all those of the values so far.
    invariant if had_ranks {
      has_group_ranks(layout, group_ranks, earlier + values[..position - start])
    }

    invariant rest == old rest + layout.rest_of(values[..position - start])
    invariant rank == start_rank + layout.rest_of(values[..position - start]).size
    invariant if layout.encodes(old bytes, earlier) {
      layout.encodes(bytes, earlier + values[..position - start])
    }

    next = min(position / group_size * group_size + group_size, end)
    group = values[position - start..next - start]
    spec done = earlier + values[..position - start]
    continuing = layout.write(group, edit bytes, position, proof_only(done))
    proof coding.mask_is_counted(layout, continuing, group, 64)
    proof coding.rank_is_rest_size(layout, group, 64)
    rank += continuing.count_ones()
    push_rest(layout, group, continuing, edit rest)
    proof {
      prove values[..next - start] == values[..position - start] + group
      coding.rest_of_join(layout, values[..position - start], group)
      coding.rest_of_join(layout, earlier, values[..next - start])
    }

    spec ranks_were = group_ranks
    if layout.continues() and next % group_size == 0 and next < block_size {
      group_ranks[next / group_size] = u16(rank)
    }

    proof if had_ranks {
      group_was_added(layout, ranks_were, group_ranks, done, group, rank)
    }

    position = next
  }

  rank
}

// Pushes what's left of the values whose bits are set in the mask.
inline fn push_rest(layout: Layout, group: [u64], mask: u64, edit rest: List<u64>) {
  proved require group.size <= group_size, layout.is_mask_of(mask, group)
  claim rest == old rest + layout.rest_of(group)

  var left = mask
  spec var from = 0
  while left != 0 {
    invariant 0 <= from <= group.size and rest == old rest + layout.rest_of(group[..from])
    invariant every k in 0..64 { has_bit(left, k) == (k >= from and has_bit(mask, k)) }

    slot = masks.first_set_bit(left)
    proof coding.rest_skips(layout, group, from, slot)
    proof coding.rest_of_one_more(layout, group, slot)
    rest.push(group[slot] >> layout.width)
    left = masks.clear_first_set_bit(left)
    spec from = slot + 1
  }

  proof coding.rest_skips(layout, group, from, group.size)
}

fn block_bytes(layout: Layout) -> Size { block_size / 8 * layout.cell_bits }

fn block_entries(layout: Layout) -> Size {
  if layout.continues() { block_groups } else { 0 }
}

spec fn block_of(values: [u64], k: Int) -> [u64] {
  require 0 <= k < values.size / block_size

  values[k * block_size..(k + 1) * block_size]
}
