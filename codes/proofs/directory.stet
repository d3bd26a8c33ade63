// Why writing a block at a time keeps the rank directory right.

part of level

proof fn group_rank_of_join(layout: Layout, front: [u64], back: [u64], group: Int) {
  require 0 <= group

  spec joined = group_rank(layout, front + back, group)
  claim if group * group_size <= front.size
      or group % block_groups == 0
      or group * group_size > front.size + back.size {
    joined == group_rank(layout, front, group)
  }

  claim if front.size % block_size == 0 and group * group_size >= front.size {
    joined == group_rank(layout, back, group - front.size / group_size)
  }

  coding.rank_of_join(layout, front, back, group * group_size)
}

// The entries from a block's start are those of the values from there.
proof fn slice_has_ranks(
  layout: Layout,
  ranks: [u16],
  start: Int,
  end: Int,
  front: [u64],
  back: [u64],
) {
  require has_group_ranks(layout, ranks, front + back), 0 <= start <= end <= ranks.size
  require ranks.size == 0 or (front.size == start * group_size and start % block_groups == 0)
  claim has_group_ranks(layout, ranks[start..end], back)

  prove every group in 0..end - start {
    ranks[start + group] == group_rank(layout, back, group)
  } by {
    group_rank_of_join(layout, front, back, start + group)
  }
}

// So adding values to such a slice adds them to the whole.
proof fn ranks_were_extended(
  layout: Layout,
  was: [u16],
  now: [u16],
  start: Int,
  end: Int,
  front: [u64],
  back: [u64],
  added: [u64],
) {
  require has_group_ranks(layout, was, front + back),
    0 <= start <= end <= was.size,
    now.size == was.size
  require was.size == 0 or (front.size == start * group_size and start % block_groups == 0)
  require end == was.size
    or (end % block_groups == 0 and back.size + added.size <= (end - start) * group_size)
  require now[..start] == was[..start], now[end..] == was[end..]
  require has_group_ranks(layout, now[start..end], back + added)
  claim has_group_ranks(layout, now, front + back + added)

  prove every group in 0..now.size {
    now[group] == group_rank(layout, front + back + added, group)
  } by {
    if start <= group < end { group_rank_of_join(layout, front, back + added, group) }
  }
}

// Within a block, adding to a group only changes the next one's entry, and only if it fills it.
proof fn group_was_added(
  layout: Layout,
  was: [u16],
  now: [u16],
  done: [u64],
  group: [u64],
  rank: Int,
) {
  spec next = done.size + group.size

  require has_group_ranks(layout, was, done), now.size == was.size
  require next <= min(done.size / group_size * group_size + group_size, block_size)
  require rank == layout.rest_of(done + group).size
  require every k in 0..now.size {
    now[k] == if k * group_size == next and next < block_size { rank } else { Int(was[k]) }
  }

  claim has_group_ranks(layout, now, done + group)

  coding.rank_is_rest_size(layout, done + group, next)
}

// Adding to a block only adds an entry for the next one, and only if it fills it.
proof fn block_was_added(layout: Layout, was: [Size], now: [Size], done: [u64], added: [u64]) {
  spec start = done.size / block_size * block_size

  require has_block_ranks(layout, was, done), done.size + added.size <= start + block_size
  require if layout.continues() and done.size + added.size == start + block_size {
    now.size == was.size + 1
      and now[..was.size] == was
      and now[was.size] == was[was.size - 1] + layout.rest_of(done[start..] + added).size
  } else {
    now == was
  }

  claim has_block_ranks(layout, now, done + added)

  rank_since(layout, done + added, start)
}

proof fn rank_since(layout: Layout, values: [u64], start: Int) {
  require 0 <= start <= values.size
  claim layout.rank_in(values, values.size) - layout.rank_in(values, start)
    == layout.rest_of(values[start..]).size

  coding.rank_is_rest_size(layout, values, values.size)
  coding.rest_of_join(layout, values[..start], values[start..])
}

proof fn set_bits_are_rank(level: Level, position: Int) {
  require level.layout.continues(), 0 <= position <= level.size
  claim level.set_bits_before(position) == level.layout.rank_in(level.values, position)

  if position > 0 {
    set_bits_are_rank(level, position - 1)
    coding.continuation_bit(level.layout, level.bytes, level.values, position - 1)
  }
}

// Where one of several whole blocks has its bytes and its entries.
proof fn block_fits(layout: Layout, k: Int, blocks: Int) {
  require 0 <= k < blocks
  claim 0 <= k * block_bytes(layout)
    and (k + 1) * block_bytes(layout) <= blocks * block_bytes(layout)
  claim 0 <= k * block_entries(layout)
    and (k + 1) * block_entries(layout) <= blocks * block_entries(layout)
  claim k * block_entries(layout) == if layout.continues() { k * block_groups } else { 0 }
}

// One pass of write_blocks adds its block's cells.
proof fn block_has_cells(
  layout: Layout,
  values: [u64],
  k: Int,
  was: [u8],
  now: [u8],
  start: Int,
  end: Int,
) {
  require 0 <= k < values.size / block_size, layout.encodes(was, values[..k * block_size])
  require start == k * block_bytes(layout), 0 <= start <= end <= was.size, now.size == was.size
  require now[..start] == was[..start], now[end..] == was[end..]
  require if layout.encodes(was[start..end], []) {
    layout.encodes(now[start..end], block_of(values, k))
  }

  claim layout.encodes(now, values[..(k + 1) * block_size])

  done = values[..k * block_size]
  coding.slice_encodes(layout, was, start, end, done, [])
  coding.slice_was_extended(layout, was, now, start, end, done, [], block_of(values, k))
}

// It adds the block's entries too.
proof fn block_has_ranks(
  layout: Layout,
  values: [u64],
  k: Int,
  was: [u16],
  now: [u16],
  start: Int,
  end: Int,
) {
  require 0 <= k < values.size / block_size, has_group_ranks(layout, was, values[..k * block_size])
  require was.size == 0 or (start == k * block_groups and end == start + block_groups)
  require 0 <= start <= end <= was.size, now.size == was.size
  require now[..start] == was[..start], now[end..] == was[end..]
  require if has_group_ranks(layout, was[start..end], []) {
    has_group_ranks(layout, now[start..end], block_of(values, k))
  }

  claim has_group_ranks(layout, now, values[..(k + 1) * block_size])

  done = values[..k * block_size]
  ranks_were_extended(layout, was, now, start, end, done, [], block_of(values, k))
}

// If no value goes on, there's no rest, and the directory is all zeros.
proof fn ranks_are_zero(layout: Layout, groups: [u16], blocks: [Size], values: [u64]) {
  require layout.continues(), bits.all_fit(values, layout.width)
  require every k in 0..groups.size { groups[k] == 0 }
  require blocks.size == values.size / block_size + 1, every k in 0..blocks.size { blocks[k] == 0 }
  claim has_group_ranks(layout, groups, values) and has_block_ranks(layout, blocks, values)
  claim layout.rest_of(values).size == 0
}
