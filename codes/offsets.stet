// A rising list of places in a run, which takes no room for as long as they're evenly spaced.

// The first offsets are 0, step, 2 * step and so on. From the first that isn't, each is listed.
pub type Offsets { step: Size, evenly_spaced: EvenCount, listed: List<Size> }

// Empty spectra take no memory, so nothing else keeps their count from overflowing. Offsets beyond
// this many are listed, and not refused.
const max_evenly_spaced = 1 << 55

type EvenCount = Int where 0 <= it <= max_evenly_spaced

pub fn Offsets.new() -> Offsets { Offsets { step: 0, evenly_spaced: 0, listed: [] } }

pub fn Offsets.count(self) -> Size { @evenly_spaced + @listed.size }

pub fn Offsets.at(self, index: Size) -> Size {
  proved require index < @count()

  if index < @evenly_spaced { index * @step } else { @listed[index - @evenly_spaced] }
}

pub fn Offsets.push(edit self, offset: Size) {
  if @count() == 1 { @step = offset }
  if @listed.is_empty()
      and offset == @evenly_spaced * @step
      and @evenly_spaced < max_evenly_spaced {
    @evenly_spaced += 1
  } else {
    @listed.push(offset)
  }
}

// Frees the room that's left over from growing.
pub fn Offsets.trim(edit self) { @listed.shrink_to_fit() }

pub fn Offsets.size_in_bytes(self) -> Int { 16 + 8 * @listed.size }
