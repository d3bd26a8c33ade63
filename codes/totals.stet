// An exact running total for each channel. Each is kept as its low word and the number of times
// that has wrapped, since vectors can add those, but can't add i128s.

const word_range = 1 << 64

pub type Totals { lows: List<u64>, carries: List<Int> } where carries.size == lows.size
  claim every carry in @carries { carry >= 0 }

// One channel's total, for claims to use.
pub spec fn Totals.at(self, channel: Int) -> Int {
  require 0 <= channel < @size()

  @carries[channel] * word_range + @lows[channel]
}

pub fn Totals.new(size: Size) -> Totals {
  claim result.size() == size and every channel in 0..size { result.at(channel) == 0 }

  Totals { lows: List.filled(size, u64(0)), carries: List.filled(size, 0) }
}

pub fn Totals.size(self) -> Size { @lows.size }

// Adds one count to each total, from a channel on.
pub simd fn Totals.add(edit self, start: Size, counts: [u64]) {
  require start + counts.size <= @size()
  proved require every k in start..start + counts.size { @at(k) + word_range <= i128.max_value() }
  claim @size() == (old self).size() and every k in 0..@size() {
    @at(k)
      == (old self).at(k) + if start <= k < start + counts.size { counts[k - start] } else { 0 }
  }

  for k, count in counts {
    low = @lows[start + k] +% count
    @lows[start + k] = low
    @carries[start + k] += Int(low < count)
  }
}

pub fn Totals.list(self) -> List<i128> {
  claim result.size == @size() and every k in 0..@size() { result[k] == @at(k) }

  List.filled_by(@size(), k => i128(@carries[k]) * word_range + @lows[k])
}
