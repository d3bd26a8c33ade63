// Stores a spectrometer's counts as directly addressable codes.
//
// Each count is split into chunks, lowest first. The first level has every count's first chunk, the
// second has the second chunks of the counts that need one, and so on. Beside each chunk is a bit
// that says whether its count continues, and the rank of that bit is the next chunk's place. With
// chunks of two bits, the counts 1, 22, 3 and 9 are:
//
//   level 0    chunks 01 10 11 01    continues 0 1 0 1
//   level 1    chunks 01 10          continues 1 0
//   level 2    chunks 01

pub module

import ./codes/draft { Draft }
import ./codes/layout { Layout, Width, max_width }
import ./codes/level { Level }
import ./codes/tally { Tally }
import ./codes/widths { best_widths }

// get_many gives a core this many channels at a time, and starts to load each this many reads
// early.
const batch_size = 256
const lookahead = 32

// A run of counts, whose channels are numbered from 0. It can't be changed once it's packed.
// The first level is kept apart from the others, since most reads need nothing else.
pub type Counts {
  pub readonly size: Size,
  narrow_size: Size,  // The first level's, so that a read needn't work it out.
  first: Level,
  later: List<Level>,
} where size == first.size and narrow_size == first.narrow_size()

// The channel that was asked for, and how many there are.
pub data NoSuchChannel { channel: Int, size: Size }

NoSuchChannel is Shown {
  fn text(self) -> Text {
    "there's no channel {@channel} in a run of {@size.with_noun("channel", "channels")}"
  }
}

// Packs counts, with chunk widths that are chosen to suit them.
pub fn pack(counts: [u64]) -> Counts {
  claim result.size == counts.size
  tested claim every channel, count in counts { result.get(channel) == count }

  var draft = Draft.of(counts, best_layouts(Tally.of_sample(counts))[0])
  layouts = best_layouts(draft.tally)
  if draft.first.layout != layouts[0] { draft = Draft.of(counts, layouts[0]) }
  Counts.of(draft, layouts)
}

// A Builder first chooses a width when its draft is this large, and then whenever that has doubled.
const first_review_bytes = 128 * 1024

// Adding to a draft has a fixed cost, so shorter spectra than this are gathered first.
const short_spectrum = 256

// Collects a run one spectrum at a time, for when it's too long to hold at eight bytes a count.
pub type Builder { draft: Draft, gathered: List<u64>, review_bytes: Int }

pub fn Builder.new() -> Builder {
  Builder { draft: Draft.of([], lossless(64)), gathered: [], review_bytes: first_review_bytes }
}

// Adds a spectrum, whose channels are numbered on from those that were added before it.
pub fn Builder.add(edit self, spectrum: [u64]) {
  if spectrum.size < short_spectrum {
    @gathered.extend(spectrum)
    if @gathered.size >= 4 * short_spectrum { @flush() }
    return
  }

  @flush()
  for part in spectrum.chunks(first_review_bytes / 8) {
    @draft.add(part)
    @review()
  }
}

// Returns what pack would for all the counts that have been added.
pub fn Builder.finish(take self) -> Counts {
  @flush()
  layouts = best_layouts(@draft.tally)
  @draft.change_layout(layouts[0])
  Counts.of(take @draft, layouts)
}

// Returns the count that was stored in a channel.
pub inline fn Counts.get(self, channel: Int) -> u64 fails NoSuchChannel {
  claim fails == not (0 <= channel < @size)
  claim Level.rank.calls.size <= 1 + @later.size
  claim terminates
  claim never allocates

  cell = @first_cell(channel)
  if cell <= @first.layout.largest { return cell }
  (cell & @first.layout.largest) | @later_chunks(@first.rank(channel))
}

// Returns the counts of some channels, in the order given, or fails with the first that's missing.
// On a large run it's faster than calling get for each, since the reads wait for memory together.
pub fn Counts.get_many(self, channels: [Int]) -> List<u64> fails NoSuchChannel {
  tested claim fails == channels.any(channel => not (0 <= channel < @size))
  claim if succeeds { result.size == channels.size }

  var counts = List.filled(channels.size, u64(0))
  counts.parallel_chunks(batch_size, (start, edit batch) => {
    @read_batch(channels[start..start + batch.size], edit batch)
  })

  counts
}

// Returns the width in bits of each level's chunks, lowest first.
pub fn Counts.chunk_widths(self) -> List<Int> {
  [Int(@first.layout.width)] + @later.map(level => Int(level.layout.width))
}

// Returns the memory taken by the chunks, the continuation bits and their rank directories.
pub fn Counts.size_in_bytes(self) -> Int {
  @first.size_in_bytes() + @later.sum(level => level.size_in_bytes())
}

// Every channel has a cell in the first level, so its number is its place there. Each instruction
// here leaves the processor less room to overlap reads, so one comparison tests that the cells are
// narrow and that the channel is in the run. A negative channel wraps to a place beyond any run.
inline fn Counts.first_cell(self, channel: Int) -> u64 {
  place = u64.wrap(channel)
  if place < u64(@narrow_size) { return @first.narrow_cell(Int(place)) }
  if channel < 0 or channel >= @size { fail NoSuchChannel { channel, size: @size } }
  @first.cell(channel)
}

// Returns all but the lowest chunk of a count, given its place in the second level.
inline fn Counts.later_chunks(self, second_place: Size) -> u64 {
  var chunks = u64(0), place = second_place, shift = Int(@first.layout.width)
  for level in @later {
    cell = level.cell(place)
    chunks |= (cell & level.layout.largest) << shift
    if cell <= level.layout.largest { break }
    place = level.rank(place)
    shift += level.layout.width
  }

  chunks
}

// A read that continues: where its latest chunk is, and which of the results it's filling in.
type Read { place: Size, slot: Size }

// Each step starts loading what a later step needs, so that the reads wait for memory together.
simd fn Counts.read_batch(self, channels: [Int], edit counts: [u64]) {
  require counts.size == channels.size
  claim fails == channels.any(channel => not (0 <= channel < @size))

  for channel in channels.first_items(lookahead) { @first.prefetch(channel) }
  var reads = List<Read>()
  for slot, channel in channels {
    if channels.get(slot + lookahead) is some(coming) { @first.prefetch(coming) }
    cell = @first_cell(channel)
    counts[slot] = cell & @first.layout.largest
    if cell > @first.layout.largest {
      @first.prefetch_rank(channel)
      reads.push(Read { place: channel, slot })
    }
  }

  for edit pending in reads {
    pending.place = @first.rank(pending.place)
    @later[0].prefetch(pending.place)
  }

  for pending in reads { counts[pending.slot] |= @later_chunks(pending.place) }
}

fn Builder.flush(edit self) {
  @draft.add(@gathered)
  @gathered.clear()
  @review()
}

// Gives the draft the width that suits its counts so far, if it has grown enough to look again.
fn Builder.review(edit self) {
  if @draft.size_in_bytes() < @review_bytes { return }
  @draft.change_layout(lossless(best_widths(@draft.tally)[0]))
  @review_bytes = max(first_review_bytes, 2 * @draft.size_in_bytes())
}

fn best_layouts(tally: Tally) -> List<Layout> { layouts_for(tally, best_widths(tally)) }

// The widths have to cover the longest count, and any that are left over aren't used.
fn layouts_for(tally: Tally, widths: [Width]) -> List<Layout> {
  var layouts = List<Layout>(), left = Int(tally.longest())
  for width in widths {
    layouts.push(Layout.new(width, continues: width < left))
    if width >= left { return layouts }
    left -= width
  }

  panic("the widths don't cover the longest count")
}

// Returns a layout that loses nothing, however long the counts that are still to come.
fn lossless(width: Width) -> Layout { Layout.new(width, continues: width <= max_width) }

fn Counts.of(take draft: Draft, layouts: [Layout]) -> Counts {
  claim result.size == old draft.first.size

  (first, later) = draft.into_levels(layouts)
  Counts { size: first.size, narrow_size: first.narrow_size(), first, later }
}
