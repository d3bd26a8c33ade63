// Reads counts in a row, with one rank query in each level to start and none after that. Chunks are
// in the order of their counts in every level, so the next one needed is just after the last read.

import ./level { Level }

pub type Cursor {
  first: read Level,
  later: [Level],
  pub readonly position: Size,
  places: List<Size>,  // Where the next chunk is in each of the later levels.
}

// Returns a cursor at the start of a run.
pub fn Cursor.new(first: Level, later: [Level]) -> Cursor {
  Cursor { first, later, position: 0, places: List<Size>.filled(later.size, 0) }
}

pub fn Cursor.move_to(edit self, position: Size) {
  proved require position <= @first.size

  @position = position
  for k in 0..@later.size {
    @places[k] = if k == 0 { @first.rank(position) } else { @later[k - 1].rank(@places[k - 1]) }
  }
}

// Returns the count at the cursor, and steps past it.
pub inline fn Cursor.next(edit self) -> u64 {
  proved require @position < @first.size

  lowest = @first.cell(@position)
  @position += 1
  if lowest <= @first.layout.largest { return lowest }

  var count = lowest & @first.layout.largest, shift = Int(@first.layout.width)
  for k, level in @later {
    cell = level.cell(@places[k])
    @places[k] += 1
    count |= (cell & level.layout.largest) << shift
    if cell <= level.layout.largest { break }
    shift += level.layout.width
  }

  count
}

// Returns the sum of the next counts, and steps past them.
pub fn Cursor.sum_next(edit self, length: Size) -> i128 {
  proved require @position + length <= @first.size

  var sum = i128(0)
  for _ in 0..length { sum += @next() }
  sum
}

// Adds one of the next counts to each sum, and steps past them.
pub fn Cursor.add_next(edit self, edit sums: [i128]) {
  proved require @position + sums.size <= @first.size

  for k in 0..sums.size { sums[k] += @next() }
}
