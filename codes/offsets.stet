// A rising list of places in a run, which takes no room for as long as they're evenly spaced.

import ./allowance

// The first offsets are 0, step, 2 * step and so on. From the first that isn't, each is listed.
pub type Offsets { step: Size, evenly_spaced: EvenCount, listed: List<Size> }
  claim is_rising(@plain())

// Empty spectra take no memory, so nothing else keeps their count from overflowing. Offsets beyond
// this many are listed, and not refused.
const max_evenly_spaced = 1 << 55

type EvenCount = Int where 0 <= it <= max_evenly_spaced

// The offsets as a plain list, for claims to use.
pub spec fn Offsets.plain(self) -> [Int] {
  opaque

  claim result.size == @evenly_spaced + @listed.size

  range_list(0, @evenly_spaced).map(index => index * @step) + @listed.map(offset => Int(offset))
}

pub spec fn is_rising(offsets: [Int]) -> Bool {
  (every k in 0..offsets.size { 0 <= offsets[k] <= 1 << 56 }) and every k in 0..offsets.size {
    every j in 0..k { offsets[j] <= offsets[k] }
  }
}

// The values from each edge up to the next.
pub spec fn cut(values: [u64], edges: [Int]) -> [List<u64>] {
  opaque

  claim result.size == max(edges.size - 1, 0)
  claim every k in 0..result.size { result[k] == between(values, edges[k], edges[k + 1]) }

  if edges.size < 2 { return [] }
  last = edges.size - 1
  cut(values, edges[..last]) + [between(values, edges[last - 1], edges[last])]
}

spec fn between(values: [u64], start: Int, end: Int) -> [u64] {
  if 0 <= start <= end <= values.size { values[start..end] } else { [] }
}

pub fn Offsets.new() -> Offsets {
  claim result.plain().size == 0

  Offsets { step: 0, evenly_spaced: 0, listed: [] }
}

pub fn Offsets.count(self) -> Size {
  claim result == @plain().size

  @evenly_spaced + @listed.size
}

pub fn Offsets.at(self, index: Size) -> Size {
  proved require index < @count()
  claim result == @plain()[index]

  proof plain_at(self, index)
  if index < @evenly_spaced { index * @step } else { @listed[index - @evenly_spaced] }
}

pub fn Offsets.push(edit self, offset: Size) {
  proved require every earlier in @plain() { earlier <= offset }
  claim @plain() == (old self).plain() + [Int(offset)]

  if @count() == 1 { @step = offset }
  if @listed.is_empty()
      and offset == @evenly_spaced * @step
      and @evenly_spaced < max_evenly_spaced {
    @evenly_spaced += 1
  } else {
    @listed.push(offset)
  }
}

// Frees the room that's left over from growing, unless the copy would overspend README.md's 8 MB.
pub fn Offsets.trim(edit self) {
  claim @plain() == (old self).plain()

  if 8 * @listed.size < allowance.offsets_trim_limit { @listed.shrink_to_fit() }
}

pub fn Offsets.size_in_bytes(self) -> Int { 16 + 8 * @listed.size }

proof fn plain_at(offsets: Offsets, index: Int) {
  require 0 <= index < offsets.plain().size
  claim offsets.plain()[index]
    == if index < offsets.evenly_spaced {
      index * offsets.step
    } else {
      offsets.listed[index - offsets.evenly_spaced]
    }
}

// More values, with an edge after them, make one more piece and leave the others as they were.
pub proof fn cut_one_more(values: [u64], starts: [Int], more: [u64]) {
  require is_rising(starts), every start in starts { start <= values.size }
  claim cut(values + more, starts + [values.size] + [values.size + more.size])
    == cut(values, starts + [values.size]) + [more]
}
