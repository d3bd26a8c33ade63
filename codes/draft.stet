// A run's first level, which is written as the counts arrive, before their best widths are known.
// If its width turns out to be right, as it nearly always does, the counts are only read once.

import ./layout { Layout }
import ./level { Level }
import ./tally { Tally }

// Counts are tallied and then written this many at a time, so that they stay in the fastest cache.
const batch_size = 1024

pub type Draft {
  pub readonly first: Level,
  pub readonly rest: List<u64>,  // What's left of the counts that continue from the first level.
  pub readonly tally: Tally,
}

// If the layout has no continuation bits, it loses the top of any count that doesn't fit. The tally
// is right either way.
pub fn Draft.of(counts: [u64], layout: Layout) -> Draft {
  var rest = List<u64>(), tally = Tally.new()
  first = Level.of(layout, counts, edit rest, edit tally)
  Draft { first, rest, tally }
}

pub fn Draft.add(edit self, counts: [u64]) {
  for batch in counts.chunks(batch_size) {
    @tally.add(batch)
    @first.extend(batch, edit @rest)
  }
}

// Reads the counts back in order, and writes them again in another layout.
pub fn Draft.change_layout(edit self, layout: Layout) {
  if layout == @first.layout { return }

  var first = Level.new(layout, @first.size), rest = List<u64>()
  var batch = [u64(0); batch_size], used: Size = 0
  for start in 0..@first.size by batch_size {
    size = min(batch_size, @first.size - start)
    used += read_back(@first, start, @rest[used..], edit batch[..size])
    first.extend(batch[..size], edit rest)
  }

  @first = first
  @rest = rest
}

// Fills in the counts from a position on, and returns how many of the rest they used. It doesn't
// branch on the cells, since many may continue in a layout that has stopped suiting them.
simd fn read_back(first: Level, start: Size, rest: [u64], edit counts: [u64]) -> Size {
  require counts.size <= batch_size, start + counts.size <= first.size

  var slots = [u16(0); batch_size], used: Size = 0
  for slot in 0..counts.size {
    cell = first.cell(start + slot)
    counts[slot] = cell & first.layout.largest
    slots[used] = u16(slot)
    used += Int(cell > first.layout.largest)
  }

  for i, slot in slots[..used] { counts[slot] |= rest[i] << first.layout.width }
  used
}

pub fn Draft.size_in_bytes(self) -> Int { @first.size_in_bytes() + 8 * @rest.size }

// Returns the first level and the later ones, given the layouts that the counts need.
pub fn Draft.into_levels(take self, layouts: [Layout]) -> (Level, List<Level>) {
  require layouts.first() == @first.layout

  @first.trim()
  var later = List<Level>(), rest = take @rest
  for layout in layouts[1..] {
    values = rest.take()
    var level = Level.new(layout, values.size)
    level.extend(values, edit rest)
    later.push(level)
  }

  (take @first, later)
}
