// How the values that go on are related to what's left of them.

part of layout

pub proof fn rank_of_join(layout: Layout, front: [u64], back: [u64], position: Int) {
  claim layout.rank_in(front + back, position)
    == layout.rank_in(front, position) + layout.rank_in(back, position - front.size)

  if position > 0 { rank_of_join(layout, front, back, position - 1) }
}

pub proof fn rest_of_join(layout: Layout, front: [u64], back: [u64]) {
  claim layout.rest_of(front + back) == layout.rest_of(front) + layout.rest_of(back)

  unfold layout.rest_of(front + back)
  unfold layout.rest_of(front)
  unfold layout.rest_of(back)
}

pub proof fn rest_of_one_more(layout: Layout, values: [u64], position: Int) {
  require 0 <= position < values.size

  spec value = values[position]
  claim layout.rest_of(values[..position + 1])
    == layout.rest_of(values[..position])
      + if layout.goes_on(value) { [value >> layout.width] } else { [] }

  prove values[..position + 1] == values[..position] + [value]
  rest_of_join(layout, values[..position], [value])
  unfold layout.rest_of([value])
}

// Values that don't go on add nothing to the rest.
pub proof fn rest_skips(layout: Layout, values: [u64], from: Int, to: Int) {
  require 0 <= from <= to <= values.size, every k in from..to { not layout.goes_on(values[k]) }
  decreases to - from
  claim layout.rest_of(values[..to]) == layout.rest_of(values[..from])

  if from < to {
    rest_skips(layout, values, from, to - 1)
    rest_of_one_more(layout, values, to - 1)
  }
}

pub proof fn rank_is_rest_size(layout: Layout, values: [u64], position: Int) {
  require 0 <= position
  claim layout.rank_in(values, position)
    == layout.rest_of(values[..min(position, values.size)]).size

  if position > 0 {
    rank_is_rest_size(layout, values, position - 1)
    if position <= values.size { rest_of_one_more(layout, values, position - 1) }
  }
}

// This is why the codes are directly addressable: a value's rank is the place of its next chunk.
pub proof fn rank_is_place(layout: Layout, values: [u64], position: Int) {
  require 0 <= position < values.size, layout.goes_on(values[position])

  spec place = layout.rank_in(values, position)
  claim place < layout.rest_of(values).size
    and layout.rest_of(values)[place] == values[position] >> layout.width

  rank_is_rest_size(layout, values, position)
  rest_of_one_more(layout, values, position)
  prove values == values[..position + 1] + values[position + 1..]
  rest_of_join(layout, values[..position + 1], values[position + 1..])
}

pub proof fn mask_is_counted(layout: Layout, mask: u64, values: [u64], count: Int) {
  require layout.is_mask_of(mask, values), 0 <= count <= 64
  claim (mask & low_mask(count)).count_ones() == layout.rank_in(values, count)

  if count > 0 {
    mask_is_counted(layout, mask, values, count - 1)
    bits.one_more_is_counted(mask, count - 1)
  }
}
