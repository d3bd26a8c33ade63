// Reads counts in a row, with one rank query in each level to start and none after that. Chunks are
// in the order of their counts in every level, so the next one needed is just after the last read.
//
// It reads a level at a time, and finds the cells that continue by a mask for each group. Following
// each count through the levels is several times slower where it's hard to predict which continue.

import masks
import ./coding { group_size }
import ./level { Level, are_linked }
import ./totals { Totals }

// Sums read this many counts at a time, however long a spectrum is.
const counts_per_unpack = 256

pub type Cursor {
  first: read Level,
  later: [Level],
  places: List<Size>,  // Where the next chunk is in each level.
  ends: List<Size>,    // Room for a read to work out where it ends in each.
}
  claim are_linked(@first, @later) and @ends.size == @places.size
  claim are_places(@first, @later, @places, @later.size)

pub spec fn Cursor.counts(self) -> [u64] { @first.values }

pub spec fn Cursor.position(self) -> Int { @places[0] }

// Says that each level's place is the rank of the place before it, as far as some level.
spec fn are_places(first: Level, later: [Level], places: [Size], last: Int) -> Bool {
  places.size == later.size + 1
    and 0 <= last <= later.size
    and (every k in 0..last + 1 { places[k] <= level_at(first, later, k).size })
    and every k in 0..last {
      places[k + 1] == rank_at(level_at(first, later, k), places[k])
    }
}

spec fn rank_at(level: Level, place: Int) -> Int { level.layout.rank_in(level.values, place) }

// Returns a cursor at the start of a run.
pub fn Cursor.new(first: Level, later: [Level]) -> Cursor {
  proved require are_linked(first, later)
  claim result.counts() == first.values

  places = List<Size>.filled(later.size + 1, 0)
  Cursor { first, later, places, ends: places }
}

pub fn Cursor.move_to(edit self, position: Size) {
  proved require position <= @counts().size
  claim @counts() == (old self).counts() and @position() == position
  claim Level.rank.calls.size <= @later.size

  @places[0] = position
  for k in 0..@later.size {
    invariant are_places(@first, @later, @places, k) and @places[0] == position
    invariant Level.rank.calls.size == k

    level = level_at(@first, @later, k)
    proof level_is_linked(@first, @later, k)
    proof coding.rank_is_in_rest(level.layout, level.values, @places[k])
    @places[k + 1] = level.rank(@places[k])
  }
}

// Fills in the next counts, and steps past them.
pub simd fn Cursor.read_next(edit self, edit counts: [u64]) {
  proved require @position() + counts.size <= @counts().size
  spec start = (old self).position()
  claim @counts() == (old self).counts() and @position() == start + counts.size
  claim counts == @counts()[start..start + counts.size]

  @ends[0] = @places[0] + counts.size
  for k in 0..@later.size {
    invariant are_places(@first, @later, @ends, k) and @ends[0] == start + counts.size
    invariant every j in 0..k + 1 { 0 <= @ends[j] - @places[j] <= counts.size }

    level = level_at(@first, @later, k)
    proof level_is_linked(@first, @later, k)
    proof coding.rank_is_in_rest(level.layout, level.values, @ends[k])
    @ends[k + 1] = @places[k + 1] + level.count_continuing(@places[k], @ends[k])
  }

  var continuing: Size = 0
  for k in reverse 0..@places.size {
    // The counts begin with the values of the level that was last read.
    invariant continuing == if k <= @later.size { @ends[k] - @places[k] } else { 0 }
    invariant if k <= @later.size {
      every i in 0..continuing {
        counts[i] == level_at(@first, @later, k).values[@places[k] + i]
      }
    }

    level = level_at(@first, @later, k)
    length = @ends[k] - @places[k]
    proof level_is_linked(@first, @later, k)
    proof coding.rank_is_in_rest(level.layout, level.values, @ends[k])
    proof coding.rank_rises(level.layout, level.values, @places[k], @ends[k])
    join_chunks(level, @places[k], continuing, edit counts[..length])
    continuing = length
  }

  swap(edit @places, edit @ends)
}

// Returns the sum of the next counts, and steps past them.
pub fn Cursor.sum_next(edit self, length: Size) -> i128 {
  proved require @position() + length <= @counts().size
  spec start = (old self).position()
  claim @counts() == (old self).counts() and @position() == start + length
  claim result == @counts()[start..start + length].sum()

  // A user's proof needs this to see that subtracting sums can't overflow.
  claim 0 <= result <= length * u64.max_value()

  var sum = i128(0), batch = [u64(0); counts_per_unpack], done: Size = 0
  while done < length {
    invariant done <= length and @counts() == (old self).counts() and @position() == start + done
    invariant sum == @counts()[start..start + done].sum() and 0 <= sum <= done * u64.max_value()

    size = min(counts_per_unpack, length - done)
    @read_next(edit batch[..size])
    for k in 0..size {
      invariant sum == @counts()[start..start + done + k].sum()
      invariant 0 <= sum <= (done + k) * u64.max_value()

      sum += batch[k]
    }

    done += size
  }

  sum
}

// Adds one of the next counts to each total, and steps past them.
pub fn Cursor.add_next(edit self, edit totals: Totals) {
  proved require @position() + totals.size() <= @counts().size
  proved require every k in 0..totals.size() { totals.at(k) + u64.max_value() < i128.max_value() }
  spec start = (old self).position()
  claim totals.size() == (old totals).size()
  claim @counts() == (old self).counts() and @position() == start + totals.size()
  claim every k in 0..totals.size() { totals.at(k) == (old totals).at(k) + @counts()[start + k] }

  var batch = [u64(0); counts_per_unpack], done: Size = 0
  while done < totals.size() {
    invariant done <= totals.size() and totals.size() == (old totals).size()
    invariant @counts() == (old self).counts() and @position() == start + done
    invariant every j in 0..totals.size() {
      totals.at(j) == (old totals).at(j) + if j < done { @counts()[start + j] } else { 0 }
    }

    size = min(counts_per_unpack, totals.size() - done)
    @read_next(edit batch[..size])
    totals.add(done, batch[..size])
    done += size
  }
}

fn level_at(first: Level, later: [Level], k: Size) -> read Level {
  require k <= later.size

  if k == 0 { first } else { later[k - 1] }
}

// Fills in a level's values from a place on. They begin with what's left of those that continue,
// so it works backward, to use each of those before it's overwritten.
inline fn join_chunks(level: Level, start: Size, continuing: Size, edit values: [u64]) {
  require start + values.size <= level.size
  spec before = rank_at(level, start)
  proved require level.is_lossless(), before + continuing == rank_at(level, start + values.size)
  proved require continuing <= values.size, before + continuing <= level.rest().size
  proved require every i in 0..continuing { values[i] == level.rest()[before + i] }
  claim every i in 0..values.size { values[i] == level.values[start + i] }

  if continuing == 0 {
    level.read_cells(start, edit values)
    prove every i in 0..values.size { values[i] == level.values[start + i] } by {
      coding.rank_rises(level.layout, level.values, start, start + i)
      coding.rank_rises(level.layout, level.values, start + i + 1, start + values.size)
      coding.one_step(level.layout, level.values, start + i)
    }

    return
  }

  var group = [u64(0); group_size], left = continuing, end = values.size
  while end > 0 {
    invariant 0 <= end <= values.size and before + left == rank_at(level, start + end)
    invariant left <= min(end, continuing)
    invariant every i in 0..left { values[i] == level.rest()[before + i] }

    // The values from the end on are finished.
    invariant every i in end..values.size { values[i] == level.values[start + i] }

    size = min(group_size, end)
    end -= size
    mask = read_group(level, start + end, size, edit group)
    proof coding.rank_rises(level.layout, level.values, start, start + end)
    rest = values[left - mask.count_ones()..left]
    left -= rest.size
    pull_rest(level, start + end, mask, rest, edit group[..size])
    values[end..end + size].copy_from(group[..size])
  }
}

// Reads some cells into the start of a group. Returns a bit for each, which is set if it continues.
inline fn read_group(level: Level, start: Size, size: Size, edit group: [u64; group_size]) -> u64 {
  require size <= group_size, start + size <= level.size
  claim every i in 0..size { group[i] == level.layout.cell_of(level.values[start + i]) }
  claim level.layout.is_mask_of(result, level.values[start..start + size])
  claim result.count_ones() == rank_at(level, start + size) - rank_at(level, start)

  level.read_cells(start, edit group[..size])
  group[size..].fill(0)

  mask = masks.bitmask_x64(k => group[k] > level.layout.largest)
  proof coding.mask_is_counted(level.layout, mask, level.values[start..start + size], 64)
  proof coding.rank_of_slice(level.layout, level.values, start, start + size, 64)
  mask
}

// Turns cells into their values, given what's left of those whose bits are set in the mask.
inline fn pull_rest(level: Level, start: Size, mask: u64, rest: [u64], edit cells: [u64]) {
  proved require cells.size <= group_size, start + cells.size <= level.size, level.is_lossless()
  spec layout = level.layout
  spec before = rank_at(level, start)
  proved require layout.is_mask_of(mask, level.values[start..start + cells.size])
  proved require every i in 0..cells.size { cells[i] == layout.cell_of(level.values[start + i]) }
  proved require before + rest.size == rank_at(level, start + cells.size)
  proved require before + rest.size <= level.rest().size
  proved require every i in 0..rest.size { rest[i] == level.rest()[before + i] }
  claim every i in 0..cells.size { cells[i] == level.values[start + i] }

  prove every i in 0..cells.size { has_bit(mask, i) or cells[i] == level.values[start + i] } by {
    coding.cell_parts(layout, level.values[start + i])
  }

  var left = mask, next = 0
  spec var from = 0
  while left != 0 {
    invariant 0 <= from <= cells.size
      and 0 <= next
      and before + next == rank_at(level, start + from)
    invariant every k in 0..64 { has_bit(left, k) == (k >= from and has_bit(mask, k)) }
    invariant every i in 0..cells.size {
      cells[i] == if has_bit(left, i) { (old cells)[i] } else { level.values[start + i] }
    }

    slot = masks.first_set_bit(left)
    proof coding.rank_skips(layout, level.values, start + from, start + slot)
    proof coding.rank_rises(layout, level.values, start + slot + 1, start + cells.size)
    proof coding.one_step(layout, level.values, start + slot)
    proof coding.chunk_and_rest(layout, level.values[start + slot])
    cells[slot] = (cells[slot] & level.layout.largest) | (rest[next] << level.layout.width)
    next += 1
    left = masks.clear_first_set_bit(left)
    spec from = slot + 1
  }
}

proof fn level_is_linked(first: Level, later: [Level], k: Size) {
  require are_linked(first, later), k <= later.size <= Size.max_items()

  spec level = level_at(first, later, k)
  claim level.is_lossless() and level.layout.continues() == (k < later.size)
  claim level.rest() == if k < later.size { level_at(first, later, k + 1).values } else { [] }
}
