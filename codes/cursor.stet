// Reads counts in a row, with one rank query in each level to start and none after that. Chunks are
// in the order of their counts in every level, so the next one needed is just after the last read.
//
// It reads a level at a time, and doesn't branch on the cells. Following each count through the
// levels is several times slower on a run where it's hard to predict which of them continue.

import ./level { Level }

// Sums read this many counts at a time, however long a spectrum is.
const batch_size = 256

pub type Cursor {
  first: read Level,
  later: [Level],
  places: List<Size>,  // Where the next chunk is in each level.
  ends: List<Size>,    // Room for a read to work out where it ends in each.
}

// Returns a cursor at the start of a run.
pub fn Cursor.new(first: Level, later: [Level]) -> Cursor {
  places = List<Size>.filled(later.size + 1, 0)
  Cursor { first, later, places, ends: places }
}

pub fn Cursor.move_to(edit self, position: Size) {
  proved require position <= @first.size

  @places[0] = position
  for k in 0..@later.size {
    @places[k + 1] = level_at(@first, @later, k).rank(@places[k])
  }
}

// Fills in the next counts, and steps past them.
pub fn Cursor.read_next(edit self, edit counts: [u64]) {
  proved require @places[0] + counts.size <= @first.size

  @ends[0] = @places[0] + counts.size
  for k in 0..@later.size {
    @ends[k + 1] =
      @places[k + 1] + count_continuing(level_at(@first, @later, k), @places[k], @ends[k])
  }

  var continuing: Size = 0
  for k in reverse 0..@places.size {
    length = @ends[k] - @places[k]
    join_chunks(level_at(@first, @later, k), @places[k], continuing, edit counts[..length])
    continuing = length
  }

  swap(edit @places, edit @ends)
}

// Returns the sum of the next counts, and steps past them.
pub fn Cursor.sum_next(edit self, length: Size) -> i128 {
  proved require @places[0] + length <= @first.size

  var sum = i128(0), batch = [u64(0); batch_size]
  for done in 0..length by batch_size {
    size = min(batch_size, length - done)
    @read_next(edit batch[..size])
    for k in 0..size { sum += batch[k] }
  }

  sum
}

// Adds one of the next counts to each sum, and steps past them.
pub fn Cursor.add_next(edit self, edit sums: [i128]) {
  proved require @places[0] + sums.size <= @first.size

  var batch = [u64(0); batch_size]
  for done in 0..sums.size by batch_size {
    size = min(batch_size, sums.size - done)
    @read_next(edit batch[..size])
    for k in 0..size { sums[done + k] += batch[k] }
  }
}

fn level_at(first: Level, later: [Level], k: Size) -> read Level {
  require k <= later.size

  if k == 0 { first } else { later[k - 1] }
}

fn count_continuing(level: Level, start: Size, end: Size) -> Size {
  require start <= end <= level.size

  var continuing: Size = 0
  for place in start..end { continuing += Int(level.cell(place) > level.layout.largest) }
  continuing
}

// Fills in a level's values from a place on. They begin with what's left of those that continue,
// so it works backward, to use each of those before it's overwritten.
fn join_chunks(level: Level, start: Size, continuing: Size, edit values: [u64]) {
  require start + values.size <= level.size

  if continuing == 0 {
    for k in 0..values.size { values[k] = level.cell(start + k) }
    return
  }

  var left = continuing
  for k in reverse 0..values.size {
    cell = level.cell(start + k)
    left -= Int(cell > level.layout.largest)

    // The continuation bit is just above the chunk, so multiplying by it shifts the rest or drops
    // it.
    values[k] = (cell & level.layout.largest) + values[left] * (cell & ~level.layout.largest)
  }
}
