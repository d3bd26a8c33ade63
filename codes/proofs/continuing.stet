// How the values that go on are related to what's left of them.

part of coding

pub proof fn rank_of_join(layout: Layout, front: [u64], back: [u64], position: Int) {
  claim layout.rank_in(front + back, position)
    == layout.rank_in(front, position) + layout.rank_in(back, position - front.size)

  if position > 0 { rank_of_join(layout, front, back, position - 1) }
}

pub proof fn rest_of_join(layout: Layout, front: [u64], back: [u64]) {
  claim layout.rest_of(front + back) == layout.rest_of(front) + layout.rest_of(back)

  unfold layout.rest_of(front + back)
  unfold layout.rest_of(front)
  unfold layout.rest_of(back)
}

pub proof fn rest_of_one_more(layout: Layout, values: [u64], position: Int) {
  require 0 <= position < values.size

  spec value = values[position]
  claim layout.rest_of(values[..position + 1])
    == layout.rest_of(values[..position])
      + if layout.goes_on(value) { [value >> layout.width] } else { [] }
}

// Values that don't go on add nothing to the rest.
pub proof fn rest_skips(layout: Layout, values: [u64], from: Int, to: Int) {
  require 0 <= from <= to <= values.size, every k in from..to { not layout.goes_on(values[k]) }
  decreases to - from
  claim layout.rest_of(values[..to]) == layout.rest_of(values[..from])

  if from < to { rest_skips(layout, values, from, to - 1) }
}

pub proof fn rank_is_rest_size(layout: Layout, values: [u64], position: Int) {
  require 0 <= position
  claim layout.rank_in(values, position)
    == layout.rest_of(values[..min(position, values.size)]).size

  if position > 0 {
    rank_is_rest_size(layout, values, position - 1)
    if position <= values.size { rest_of_one_more(layout, values, position - 1) }
  }
}

pub proof fn rank_rises(layout: Layout, values: [u64], from: Int, to: Int) {
  require 0 <= from <= to
  decreases to - from
  claim 0 <= layout.rank_in(values, to) - layout.rank_in(values, from) <= to - from

  if from < to { rank_rises(layout, values, from, to - 1) }
}

// Values that don't go on add nothing to the rank.
pub proof fn rank_skips(layout: Layout, values: [u64], from: Int, to: Int) {
  require 0 <= from <= to <= values.size, every k in from..to { not layout.goes_on(values[k]) }
  decreases to - from
  claim layout.rank_in(values, to) == layout.rank_in(values, from)

  if from < to { rank_skips(layout, values, from, to - 1) }
}

pub proof fn rank_of_slice(layout: Layout, values: [u64], start: Int, end: Int, position: Int) {
  require 0 <= start <= end <= values.size, 0 <= position
  claim layout.rank_in(values[start..end], position)
    == layout.rank_in(values, min(start + position, end)) - layout.rank_in(values, start)

  if position > 0 { rank_of_slice(layout, values, start, end, position - 1) }
}

pub proof fn rank_is_in_rest(layout: Layout, values: [u64], position: Int) {
  require 0 <= position <= values.size
  claim layout.rank_in(values, position) <= layout.rest_of(values).size

  // The rank at the very end is the rest's size, and no rank is larger.
  rank_is_rest_size(layout, values, values.size)
}

// This is why the codes are directly addressable: a value's rank is the place of its next chunk.
pub proof fn rank_is_place(layout: Layout, values: [u64], position: Int) {
  require 0 <= position < values.size, layout.goes_on(values[position])

  spec place = layout.rank_in(values, position)
  claim place < layout.rest_of(values).size
    and layout.rest_of(values)[place] == values[position] >> layout.width

  rank_is_rest_size(layout, values, position)
  rest_of_one_more(layout, values, position)
  rest_of_join(layout, values[..position + 1], values[position + 1..])
}

pub proof fn mask_is_counted(layout: Layout, mask: u64, values: [u64], count: Int) {
  require layout.is_mask_of(mask, values), 0 <= count <= 64
  claim (mask & low_mask(count)).count_ones() == layout.rank_in(values, count)

  if count > 0 {
    mask_is_counted(layout, mask, values, count - 1)
    bits.one_more_is_counted(mask, count - 1)
  }
}

// Counting the marked bits among a word's first cells counts the values that go on.
pub proof fn marks_are_counted(
  layout: Layout,
  bytes: [u8],
  values: [u64],
  word: u64,
  from: Int,
  cells: Int,
) {
  require layout.continues(), layout.encodes(bytes, values)
  require 0 <= from,
    0 <= cells,
    from + cells <= values.size,
    cells * layout.cell_bits <= layout.stride
  require bits.has_bits_at(word, bytes, from * layout.cell_bits, layout.stride)
  claim (word & layout.marks & low_mask(cells * layout.cell_bits)).count_ones()
    == layout.rank_in(values, from + cells) - layout.rank_in(values, from)

  if cells > 0 {
    marks_are_counted(layout, bytes, values, word, from, cells - 1)
    start = (cells - 1) * layout.cell_bits
    mark = start + layout.width
    prove every k in start..mark + 1 {
      has_bit(word & layout.marks, k) == (k == mark and has_bit(word, k))
    } by {
      division_is_unique(k, layout.cell_bits, cells - 1, k - start)
    }

    bits.clear_bits_add_nothing(word & layout.marks, start, mark)
    bits.one_more_is_counted(word & layout.marks, mark)
    continuation_bit(layout, bytes, values, from + cells - 1)
  }
}

pub proof fn continuation_bit(layout: Layout, bytes: [u8], values: [u64], position: Int) {
  require layout.continues(), layout.encodes(bytes, values), 0 <= position < values.size
  claim bit_at(bytes, position * layout.cell_bits + layout.width)
    == layout.goes_on(values[position])
}

// A value is its lowest chunk, below what's left of it.
pub proof fn chunk_and_rest(layout: Layout, value: u64) {
  claim if value <= layout.largest { value & layout.largest == value }
  claim if layout.goes_on(value) {
    (value >> layout.width) << layout.width <= value
      and (value & layout.largest) | ((value >> layout.width) << layout.width) == value
  }
}

pub proof fn rest_is_shorter(layout: Layout, values: [u64], length: Int) {
  require bits.all_fit(values, length)
  claim bits.all_fit(layout.rest_of(values), length - layout.width)

  if values.last() is some(last) {
    rest_is_shorter(layout, values[..values.size - 1], length)
    rest_of_one_more(layout, values, values.size - 1)
    if layout.goes_on(last) { bits.shift_shortens(last, length, layout.width) }
  }
}

// What a reader learns from one cell.
pub proof fn one_step(layout: Layout, values: [u64], position: Int) {
  require 0 <= position < values.size

  spec value = values[position]
  spec place = layout.rank_in(values, position)
  claim layout.cell_of(value) & layout.largest == value & layout.largest
  claim (layout.cell_of(value) > layout.largest) == layout.goes_on(value)
  claim if value <= layout.largest {
    layout.cell_of(value) == value and value & layout.largest == value
  }

  claim if layout.goes_on(value) {
    place < layout.rest_of(values).size and layout.rest_of(values)[place] == value >> layout.width
  }

  cell_parts(layout, value)
  if layout.goes_on(value) { rank_is_place(layout, values, position) }
}
