// A run's first level, which is written as the counts arrive, before their best widths are known.
// If its width turns out to be right, as it nearly always does, the counts are only read once.

import ./layout { Layout }
import ./level { Level, block_size }
import ./tally { Tally, max_counts }

// Counts are tallied and then written this many at a time, so that they stay in the fastest cache.
const batch_size = 1024

// To change a layout, this many counts are read back at a time, which is a few blocks for each
// core.
const stretch_size = 8 * block_size

pub type Draft {
  pub readonly first: Level,
  pub readonly rest: List<u64>,  // What's left of the counts that continue from the first level.
  pub readonly tally: Tally,
}

// If the layout has no continuation bits, it loses the top of any count that doesn't fit. The tally
// is right either way.
pub fn Draft.of(counts: [u64], layout: Layout) -> Draft {
  claim result.first.size == counts.size

  var draft = Draft.new(layout, counts.size)
  draft.add_on_cores(counts)
  draft
}

fn Draft.new(layout: Layout, capacity: Size) -> Draft {
  Draft { first: Level.new(layout, capacity), rest: [], tally: Tally.new() }
}

fn Draft.add_on_cores(edit self, counts: [u64]) {
  @first.extend_on_cores(counts, edit @rest, edit @tally)
}

pub fn Draft.add(edit self, counts: [u64]) {
  require @tally.size + counts.size <= max_counts

  for start in 0..counts.size by batch_size {
    invariant @tally.size == old @tally.size + start

    batch = counts[start..].first_items(batch_size)
    @tally.add(batch)
    @first.extend(batch, edit @rest)
  }
}

// Reads the counts back in order, and writes them again in another layout.
pub fn Draft.change_layout(edit self, layout: Layout) {
  if layout == @first.layout { return }

  var changed = Draft.new(layout, @first.size)
  var counts = List.filled(min(stretch_size, @first.size), u64(0))
  for start in 0..@first.size by stretch_size {
    counts.truncate(@first.size - start)
    counts.parallel_chunks(
      batch_size,
      (offset, edit batch) => @read_back(start + offset, edit batch),
    )
    changed.add_on_cores(counts)
  }

  self = changed
}

// Fills in the counts from a position on. It doesn't branch on the cells, since many may continue
// in a layout that has stopped suiting them.
simd fn Draft.read_back(self, start: Size, edit counts: [u64]) {
  require counts.size <= batch_size, start + counts.size <= @first.size

  var slots = [u16(0); batch_size], continuing: Size = 0
  for slot in 0..counts.size {
    cell = @first.cell(start + slot)
    counts[slot] = cell & @first.layout.largest
    slots[continuing] = u16(slot)
    continuing += Int(cell > @first.layout.largest)
  }

  if continuing == 0 { return }
  rest = @rest[@first.rank(start)..]
  for i, slot in slots[..continuing] { counts[slot] |= rest[i] << @first.layout.width }
}

pub fn Draft.size_in_bytes(self) -> Int { @first.size_in_bytes() + 8 * @rest.size }

// Returns the first level and the later ones, given the layouts that the counts need.
pub fn Draft.into_levels(take self, layouts: [Layout]) -> (Level, List<Level>) {
  require layouts.first() == @first.layout
  claim result.0.size == old @first.size

  @first.trim()
  var later = List<Level>(), rest = take @rest
  for layout in layouts[1..] {
    values = rest.take()
    var level = Level.new(layout, values.size)
    level.extend(values, edit rest)
    later.push(level)
  }

  (take @first, later)
}
