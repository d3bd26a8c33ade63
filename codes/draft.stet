// A run's first level, which is written as the counts arrive, before their best widths are known.
// If its width turns out to be right, as it nearly always does, the counts are only read once.

import ./bits { all_fit, fit_in_more }
import ./coding { Layout, can_hold }
import ./level { Level, are_linked, block_size }
import ./tally { Tally, max_counts }

// Counts are tallied and then written this many at a time, so that they stay in the fastest cache.
const counts_in_cache = 1024

// To change a layout, this many counts are read back at a time, which is a few blocks for each
// core. They're part of README.md's 8 MB (allowance.stet).
const counts_per_rewrite = 8 * block_size

// The cores are given at most this many counts at a time, since each block's rest and tally are
// held until they've all finished. Those tallies are part of the 8 MB too.
const round_size = 1024 * block_size

pub type Draft {
  pub readonly first: Level,
  pub readonly rest: List<u64>,  // What's left of the counts that continue from the first level.
  pub readonly tally: Tally,
}
  claim @rest == @first.rest() and @tally.values == @first.values

// If the layout has no continuation bits, it loses the top of any count that doesn't fit. The tally
// is right either way.
pub fn Draft.of(counts: [u64], layout: Layout) -> Draft {
  claim result.first.size == counts.size
  claim result.first.values == counts and result.first.layout == layout

  var draft = Draft.new(layout, counts.size)
  draft.add_on_cores(counts)
  draft
}

pub fn Draft.new(layout: Layout, capacity: Size) -> Draft {
  Draft { first: Level.new(layout, capacity), rest: [], tally: Tally.new() }
}

// Empties the draft, and gives it another layout.
pub fn Draft.restart(edit self, layout: Layout, capacity: Size) {
  claim @first.size == 0 and @first.layout == layout

  self = Draft.new(layout, 0)  // This frees the old draft before the new one takes its room.
  self = Draft.new(layout, capacity)
}

pub fn Draft.add_on_cores(edit self, counts: [u64]) {
  require @first.size % block_size == 0
  proved require @first.size + counts.size <= max_counts
  claim @first.values == old @first.values + counts and @first.layout == old @first.layout

  for start in 0..counts.size by round_size {
    invariant @first.values == old @first.values + counts[..start]
      and @first.layout == old @first.layout

    round = counts[start..].first_items(round_size)
    proof coding.rest_of_join(@first.layout, @first.values, round)
    @first.extend_on_cores(round, edit @rest, edit @tally)
  }
}

// The first level keeps its width, but gains continuation bits if a count needs them.
pub fn Draft.add(edit self, counts: [u64]) {
  require @first.size + counts.size <= max_counts
  proved require @first.is_lossless()
  claim @first.values == old @first.values + counts and @first.is_lossless()
  claim @first.layout.cell_bits >= old @first.layout.cell_bits

  for start in 0..counts.size by counts_in_cache {
    invariant @first.values == old @first.values + counts[..start] and @first.is_lossless()
    invariant @rest == @first.rest() and @tally.values == @first.values

    batch = counts[start..].first_items(counts_in_cache)
    @tally.add(batch)
    if not @first.layout.continues() and @tally.longest() > @first.layout.width {
      @first.add_continuation_bits()
    }

    proof coding.rest_of_join(@first.layout, @first.values, batch)
    @first.extend(batch, edit @rest)
  }
}

// Reads the counts back in order, and writes them again in another layout.
pub fn Draft.change_layout(edit self, layout: Layout) {
  claim @first.layout == layout
  claim if (old @first).is_lossless() { @first.values == old @first.values }

  if layout == @first.layout { return }

  var changed = Draft.new(layout, @first.size)
  var counts = List.filled(min(counts_per_rewrite, @first.size), u64(0))
  for start in 0..@first.size by counts_per_rewrite {
    invariant changed.first.layout == layout and changed.first.size == start
    invariant counts.size == min(counts_per_rewrite, @first.size)
    invariant if @first.is_lossless() { changed.first.values == @first.values[..start] }

    counts.truncate(@first.size - start)
    @read_back_on_cores(start, edit counts)
    changed.add_on_cores(counts)
  }

  self = changed
}

fn Draft.read_back_on_cores(self, start: Size, edit counts: [u64]) {
  require start + counts.size <= @first.size
  claim if @first.is_lossless() { counts == @first.values[start..start + counts.size] }

  counts.parallel_chunks(counts_in_cache, (offset, edit batch) => {
    invariant if @first.is_lossless() {
      every k in 0..min(offset, counts.size) { counts[k] == @first.values[start + k] }
    }

    @read_back(start + offset, edit batch)
  })
}

// Fills in the counts from a position on. It doesn't branch on the cells, since many may continue
// in a layout that has stopped suiting them.
simd fn Draft.read_back(self, start: Size, edit counts: [u64]) {
  require counts.size <= counts_in_cache, start + counts.size <= @first.size
  spec layout = @first.layout
  spec values = @first.values
  claim if @first.is_lossless() {
    every k in 0..counts.size { counts[k] == values[start + k] }
  }

  var slots = [u16(0); counts_in_cache], continuing: Size = 0
  for slot in 0..counts.size {
    invariant continuing <= slot and continuing == @rank_from(start, slot)
    invariant every k in 0..slot { counts[k] == values[start + k] & layout.largest }
    invariant every i in 0..continuing {
      slots[i] < slot
        and layout.goes_on(values[start + slots[i]])
        and @rank_from(start, slots[i]) == i
    }

    invariant every k in 0..slot {
      if layout.goes_on(values[start + k]) {
        0 <= @rank_from(start, k) < continuing and slots[@rank_from(start, k)] == k
      }
    }

    cell = @first.cell(start + slot)
    proof coding.cell_parts(layout, values[start + slot])
    counts[slot] = cell & @first.layout.largest
    slots[continuing] = u16(slot)
    continuing += Int(cell > @first.layout.largest)
  }

  prove every k in 0..counts.size {
    values[start + k] > layout.largest or counts[k] == values[start + k]
  } by {
    coding.chunk_and_rest(layout, values[start + k])
  }

  if continuing == 0 { return }
  proof coding.rank_is_place(layout, values, start + slots[0])
  rest = @rest[@first.rank(start)..]
  spec chunks = counts
  for i, slot in slots[..continuing] {
    invariant every k in 0..counts.size {
      counts[k]
        == if layout.goes_on(values[start + k]) and @rank_from(start, k) < i {
          values[start + k]
        } else {
          chunks[k]
        }
    }

    proof coding.rank_is_place(layout, values, start + slot)
    proof coding.chunk_and_rest(layout, values[start + slot])
    counts[slot] |= rest[i] << @first.layout.width
  }
}

// How many of some counts in a row continue.
spec fn Draft.rank_from(self, start: Int, count: Int) -> Int {
  @first.layout.rank_in(@first.values, start + count) - @first.layout.rank_in(@first.values, start)
}

// A draft that was given all of its counts at once has no room to spare, and doesn't need this.
pub fn Draft.trim(edit self) { @first.trim() }

pub fn Draft.size_in_bytes(self) -> Int { @first.size_in_bytes() + 8 * @rest.size }

// Returns the first level and the later ones, given the layouts that the counts need.
pub fn Draft.into_levels(take self, layouts: [Layout]) -> (Level, List<Level>) {
  require layouts.first() == @first.layout
  proved require can_hold(layouts, @tally.longest())
  claim result.0.size == old @first.size
  claim result.0.values == old @first.values and are_linked(result.0, result.1)
  claim result.1.size == layouts.size - 1

  proof fit_in_more(@first.values, @tally.longest(), layouts.sum(layout => layout.width))
  Draft { first, rest, .. } = take self
  later = later_levels(first, rest, layouts)
  (first, later)
}

fn later_levels(first: Level, take rest: List<u64>, layouts: [Layout]) -> List<Level> {
  spec total = layouts.sum(layout => layout.width)
  proved require can_hold(layouts, total), all_fit(first.values, total)
  proved require layouts[0] == first.layout, rest == first.rest()
  claim are_linked(first, result) and result.size == layouts.size - 1

  var later = List<Level>()
  proof coding.rest_is_shorter(first.layout, first.values, total)
  for k in 1..layouts.size {
    spec length = layouts[k..].sum(layout => layout.width)

    invariant later.size == k - 1 and every j in 0..later.size { later[j].layout == layouts[j + 1] }
    invariant rest == if k == 1 { first.rest() } else { later[k - 2].rest() }
    invariant all_fit(rest, length)
    invariant every j in 0..later.size {
      later[j].is_lossless()
        and later[j].values == if j == 0 { first.rest() } else { later[j - 1].rest() }
    }

    values = rest.take()
    var level = Level.new(layouts[k], values.size)
    level.extend(values, edit rest)
    proof coding.rest_is_shorter(layouts[k], values, length)
    later.push(level)
  }

  later
}
