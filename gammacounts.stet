// Stores a spectrometer's counts as directly addressable codes.
//
// Each count is split into chunks, lowest first. The first level has every count's first chunk, the
// second has the second chunks of the counts that need one, and so on. Beside each chunk is a bit
// that says whether its count continues, and the rank of that bit is the next chunk's place. With
// chunks of two bits, the counts 1, 22, 3 and 9 are:
//
//   level 0    chunks 01 10 11 01    continues 0 1 0 1
//   level 1    chunks 01 10          continues 1 0
//   level 2    chunks 01
//
// This file has a packed run, and reads one of its channels. A run is made in pack.stet or in
// builder.stet, and the other ways to read it are in get_many.stet and by_spectrum.stet.

pub module

// Every index, shift, sum and `require` in the package has to be proved safe.
must not panic

part pack, builder, get_many, by_spectrum

import parallel
import ./codes/bits { all_chunks, bits_between, fit_in_more, next_chunk }
import ./codes/cursor { Cursor }
import ./codes/draft { Draft }
import ./codes/coding { Layout, can_hold, max_levels }
import ./codes/level { Level, are_linked, block_size }
import ./codes/offsets { Offsets, cut, cut_one_more }
import ./codes/tally { Tally, tallies_agree }
import ./codes/totals { Totals }
import ./codes/widths { best_layouts, safe_share }

// A run of counts, whose channels are numbered from 0. It can't be changed once it's packed.
// The first level is kept apart from the others, since most reads need nothing else.
pub type Counts {
  pub readonly size: Size,
  narrow_size: Size,  // The first level's, so that a read needn't work it out.
  first: Level,
  later: List<Level>,
  edges: Offsets,  // Where each spectrum starts, and then where the run ends.
} where size == first.size and narrow_size == first.narrow_size()
  claim are_linked(@first, @later) and @later.size < max_levels
  claim @edges.plain().size > 0 and every edge in @edges.plain() { edge <= @size }

// The counts that a run was given, as a plain list, for claims to use.
pub spec fn Counts.stored(self) -> [u64] {
  claim result.size == @size

  @first.values
}

// The same counts, as a plain list for each spectrum.
pub spec fn Counts.spectra(self) -> [List<u64>] { cut(@stored(), @edges.plain()) }

// The channel that was asked for, and how many there are.
pub data NoSuchChannel { channel: Int, size: Size }

NoSuchChannel is Shown {
  fn text(self) -> Text {
    "there's no channel {@channel} in a run of {@size.with_noun("channel", "channels")}"
  }
}

// Returns the count that was stored in a channel.
pub inline fn Counts.get(self, channel: Int) -> u64 fails NoSuchChannel {
  claim fails == not (0 <= channel < @size)
  claim if succeeds { result == @stored()[channel] }
  claim if fails error { error.channel == channel and error.size == @size }
  claim Level.rank.calls.size <= @later.size
  claim Level.cell.calls.size + Level.narrow_cell.calls.size <= 1 + @later.size
  claim never panics
  claim terminates
  claim never allocates

  cell = @first_cell(channel)
  proof coding.one_step(@first.layout, @stored(), channel)
  if cell <= @first.layout.largest { return cell }
  proof all_chunks(@stored()[channel], @first.layout.width)
  (cell & @first.layout.largest)
    | @later_chunks(@first.rank(channel), proof_only(@stored()[channel]))
}

// Returns the width in bits of each level's chunks, lowest first.
pub fn Counts.chunk_widths(self) -> List<Int> {
  [Int(@first.layout.width)] + @later.map(level => Int(level.layout.width))
}

// Returns the memory taken by the chunks, the continuation bits, their rank directories and the
// spectra's edges.
pub fn Counts.size_in_bytes(self) -> Int {
  @first.size_in_bytes() + @later.sum(level => level.size_in_bytes()) + @edges.size_in_bytes()
}

// Every channel has a cell in the first level, so its number is its place there. Each instruction
// here leaves the processor less room to overlap reads, so one comparison tests that the cells are
// narrow and that the channel is in the run. A negative channel wraps to a place beyond any run.
inline fn Counts.first_cell(self, channel: Int) -> u64 {
  claim fails == not (0 <= channel < @size)
  claim if succeeds { result == @first.layout.cell_of(@stored()[channel]) }
  claim if fails error { error.channel == channel and error.size == @size }

  place = u64.wrap(channel)
  if place < u64(@narrow_size) { return @first.narrow_cell(Int(place)) }
  if channel < 0 or channel >= @size { fail NoSuchChannel { channel, size: @size } }
  @first.cell(channel)
}

// Returns all but the lowest chunk of a count, given its place in the second level.
inline fn Counts.later_chunks(self, second_place: Size, count: ProofOnly<u64>) -> u64 {
  proved require @continues_at(second_place, count)
  claim result == bits_between(count, @first.layout.width, 64)
  claim Level.rank.calls.size < @later.size and Level.cell.calls.size <= @later.size

  var chunks = u64(0), place = second_place, shift = Int(@first.layout.width)
  for k, level in @later {
    // Nothing continues from the last level, so the loop always ends at its break.
    invariant k < @later.size and place < @later[k].size and @first.layout.width <= shift < 64
    invariant @later[k].values[place] == count >> shift
      and chunks == bits_between(count, @first.layout.width, shift)
    invariant Level.rank.calls.size == k and Level.cell.calls.size == k

    cell = level.cell(place)
    proof coding.one_step(level.layout, level.values, place)
    proof next_chunk(count, @first.layout.width, shift, level.layout.width)
    chunks |= (cell & level.layout.largest) << shift
    if cell <= level.layout.largest { break }
    place = level.rank(place)
    shift += level.layout.width
  }

  chunks
}

// Says that the second level has what's left of a count at this place.
spec fn Counts.continues_at(self, place: Int, count: u64) -> Bool {
  @later.size > 0
    and 0 <= place < @later[0].size
    and @later[0].values[place] == count >> @first.layout.width
}

// Writes the later levels of a finished draft, given where each of its spectra starts.
fn Counts.of(take draft: Draft, layouts: [Layout], take starts: Offsets) -> Counts {
  proved require can_hold(layouts, draft.tally.longest()), layouts[0] == draft.first.layout
  proved require every start in starts.plain() { start <= draft.first.size }
  claim result.size == old draft.first.size
  claim result.stored() == old draft.first.values
  claim result.edges.plain() == (old starts).plain() + [Int(result.size)]

  (first, later) = draft.into_levels(layouts)
  var edges = starts
  edges.push(first.size)
  edges.trim()
  Counts { size: first.size, narrow_size: first.narrow_size(), first, later, edges }
}
