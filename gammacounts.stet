// Stores a spectrometer's counts as directly addressable codes.
//
// Each count is split into chunks, lowest first. The first level has every count's first chunk, the
// second has the second chunks of the counts that need one, and so on. Beside each chunk is a bit
// that says whether its count continues, and the rank of that bit is the next chunk's place. With
// chunks of two bits, the counts 1, 22, 3 and 9 are:
//
//   level 0    chunks 01 10 11 01    continues 0 1 0 1
//   level 1    chunks 01 10          continues 1 0
//   level 2    chunks 01

pub module

// Every index, shift, sum and `require` in the package has to be proved safe.
must not panic

part by_spectrum

import parallel
import ./codes/bits { all_chunks, bits_between, fit_in_more, next_chunk }
import ./codes/cursor { Cursor }
import ./codes/draft { Draft }
import ./codes/layout as coding { Layout, can_hold, max_levels }
import ./codes/level { Level, are_linked, block_size }
import ./codes/offsets { Offsets, cut, cut_one_more }
import ./codes/tally { Tally, tallies_agree }
import ./codes/totals { Totals }
import ./codes/widths { best_layouts, safe_share }

// get_many gives a core this many channels at a time, and starts to load each this many reads
// early.
const batch_size = 256
const lookahead = 32

// A run of counts, whose channels are numbered from 0. It can't be changed once it's packed.
// The first level is kept apart from the others, since most reads need nothing else.
pub type Counts {
  pub readonly size: Size,
  narrow_size: Size,  // The first level's, so that a read needn't work it out.
  first: Level,
  later: List<Level>,
  edges: Offsets,  // Where each spectrum starts, and then where the run ends.
} where size == first.size and narrow_size == first.narrow_size()
  claim are_linked(@first, @later) and @later.size < max_levels
  claim @edges.plain().size > 0 and every edge in @edges.plain() { edge <= @size }

// The counts that a run was given, as a plain list, for claims to use.
pub spec fn Counts.stored(self) -> [u64] {
  claim result.size == @size

  @first.values
}

// The same counts, as a plain list for each spectrum.
pub spec fn Counts.spectra(self) -> [List<u64>] { cut(@stored(), @edges.plain()) }

// Says that each of the channels is in the run, and has the count at its index.
pub spec fn Counts.has_counts(self, channels: [Int], counts: [u64]) -> Bool {
  counts.size == channels.size and every k in 0..channels.size {
    0 <= channels[k] < @size and counts[k] == @stored()[channels[k]]
  }
}

// The channel that was asked for, and how many there are.
pub data NoSuchChannel { channel: Int, size: Size }

// Says that an error names the first of the channels that's outside the run.
pub spec fn Counts.is_first_error(self, error: NoSuchChannel, channels: [Int]) -> Bool {
  error.size == @size
    and channels.find_where(channel => not (0 <= channel < @size)) is some(k)
    and channels[k] == error.channel
}

NoSuchChannel is Shown {
  fn text(self) -> Text {
    "there's no channel {@channel} in a run of {@size.with_noun("channel", "channels")}"
  }
}

// Packs counts as one spectrum, with chunk widths that are chosen to suit them.
pub fn pack(counts: [u64]) -> Counts {
  claim result.size == counts.size
  claim result.stored() == counts
  claim result.spectra().size == 1 and result.spectra()[0] == counts
  claim every channel, count in counts { result.get(channel) == count }
  claim terminates

  sample = Tally.of_sample(counts)
  var draft = Draft.new(best_layouts(sample)[0], counts.size)
  draft.add_on_cores(counts[..safe_to_draft(sample, counts.size)])

  var tally = copy draft.tally
  tally.add_on_cores(counts[draft.first.size..])
  layouts = best_layouts(tally)
  if draft.first.layout != layouts[0] {
    draft = Draft.new(layouts[0], 0)  // This frees the wrong draft before the right one is made.
    draft = Draft.new(layouts[0], counts.size)
  }

  if draft.first.size < counts.size { draft.add_on_cores(counts[draft.first.size..]) }

  // Without this, a user's proof that pack never panics takes a long search.
  proof tallies_agree(tally, draft.tally)
  Counts.of(draft, layouts, one_spectrum())
}

// Returns how many counts pack can write before it has tallied them all. That's usually all of
// them, and otherwise it's whole blocks.
fn safe_to_draft(sample: Tally, size: Size) -> Size {
  claim result == size or (result < size and result % block_size == 0)

  if size <= block_size { return size }
  blocks = (safe_share(sample) * F64(size / block_size)).to_int_clamped(0, size / block_size)
  if blocks == size / block_size { size } else { blocks * block_size }
}

// A Builder first chooses a width when its draft is this large, and then whenever that has doubled.
const first_review_bytes = 128 * 1024

// It looks at its draft's size after at most this many counts.
const part_size = first_review_bytes / 8

// Adding to a draft has a fixed cost, so shorter spectra than this are gathered first.
const short_spectrum = 256

// Collects a run one spectrum at a time, for when it's too long to hold at eight bytes a count.
pub type Builder { draft: Draft, gathered: List<u64>, review_bytes: Int, starts: Offsets }
  // Its draft loses nothing. Each count takes some memory there, which limits their number.
  claim @draft.first.is_lossless() and @draft.first.layout.cell_bits > 0
  claim every start in @starts.plain() { start <= @draft.first.size + @gathered.size }

// All the counts that have been added, as a plain list, for claims to use.
pub spec fn Builder.added(self) -> [u64] { @draft.first.values + @gathered }

// The same counts, as a plain list for each spectrum.
pub spec fn Builder.spectra(self) -> [List<u64>] {
  cut(@added(), @starts.plain() + [@added().size])
}

pub fn Builder.new() -> Builder {
  claim result.added().size == 0
  claim result.spectra().size == 0

  Builder {
    draft: Draft.of([], Layout.lossless(64)),
    gathered: [],
    review_bytes: first_review_bytes,
    starts: Offsets.new(),
  }
}

// Adds the next spectrum. For get, its channels are numbered on from those added before it.
pub fn Builder.add(edit self, spectrum: [u64]) {
  claim @added() == (old self).added() + spectrum
  claim @spectra() == (old self).spectra() + [spectrum]
  claim terminates

  proof cut_one_more(@added(), @starts.plain(), spectrum)
  @starts.push(@draft.first.size + @gathered.size)
  if spectrum.size < short_spectrum {
    @gathered.extend(spectrum)
    if @gathered.size >= 4 * short_spectrum { @flush() }
    return
  }

  @flush()
  for start in 0..spectrum.size by part_size {
    invariant @gathered.is_empty() and @draft.first.values == (old self).added() + spectrum[..start]

    @draft.add(spectrum[start..].first_items(part_size))
    @review()
  }
}

// Returns a run of the spectra that have been added, with their counts stored as pack would.
pub fn Builder.finish(take self) -> Counts {
  claim result.size == (old self).added().size
  claim result.stored() == (old self).added()
  claim result.spectra() == (old self).spectra()
  claim terminates

  @flush()
  var draft = take @draft
  layouts = best_layouts(draft.tally)
  draft.change_layout(layouts[0])
  draft.trim()
  Counts.of(draft, layouts, take @starts)
}

// Returns the count that was stored in a channel.
pub inline fn Counts.get(self, channel: Int) -> u64 fails NoSuchChannel {
  claim fails == not (0 <= channel < @size)
  claim if succeeds { result == @stored()[channel] }
  claim if fails error { error.channel == channel and error.size == @size }
  claim Level.rank.calls.size <= @later.size
  claim Level.cell.calls.size + Level.narrow_cell.calls.size <= 1 + @later.size
  claim never panics
  claim terminates
  claim never allocates

  cell = @first_cell(channel)
  proof coding.one_step(@first.layout, @stored(), channel)
  if cell <= @first.layout.largest { return cell }
  proof all_chunks(@stored()[channel], @first.layout.width)
  (cell & @first.layout.largest)
    | @later_chunks(@first.rank(channel), proof_only(@stored()[channel]))
}

// Returns the counts of some channels, in the order given, or fails with the first that's missing.
// For a hundred or more on a large run it's faster than calling get for each, since the reads wait
// for memory together.
pub fn Counts.get_many(self, channels: [Int]) -> List<u64> fails NoSuchChannel {
  claim fails == channels.any(channel => not (0 <= channel < @size))
  claim if succeeds { result.size == channels.size }
  claim if succeeds { @has_counts(channels, result) }
  claim if fails error { @is_first_error(error, channels) }
  claim terminates

  // A proof can't count the calls that a parallel loop makes, so each pass has its own limit.
  claim never uses Level.rank except [Counts.read_batch]
  claim never uses Level.cell except [Counts.read_batch]
  claim never uses Level.narrow_cell except [Counts.read_batch]
  tested claim Level.rank.calls.size <= channels.size * @later.size

  var counts = List.filled(channels.size, u64(0))
  errors = @read_batches(channels, edit counts)
  for k, error in errors {
    // No earlier batch has a bad channel, so this one's first is the first of all.
    invariant every i in 0..min(k * batch_size, channels.size) { 0 <= channels[i] < @size }

    if error is some(first) { fail first }
  }

  counts
}

// Returns the width in bits of each level's chunks, lowest first.
pub fn Counts.chunk_widths(self) -> List<Int> {
  [Int(@first.layout.width)] + @later.map(level => Int(level.layout.width))
}

// Returns the memory taken by the chunks, the continuation bits, their rank directories and the
// spectra's edges.
pub fn Counts.size_in_bytes(self) -> Int {
  @first.size_in_bytes() + @later.sum(level => level.size_in_bytes()) + @edges.size_in_bytes()
}

// Every channel has a cell in the first level, so its number is its place there. Each instruction
// here leaves the processor less room to overlap reads, so one comparison tests that the cells are
// narrow and that the channel is in the run. A negative channel wraps to a place beyond any run.
inline fn Counts.first_cell(self, channel: Int) -> u64 {
  claim fails == not (0 <= channel < @size)
  claim if succeeds { result == @first.layout.cell_of(@stored()[channel]) }
  claim if fails error { error.channel == channel and error.size == @size }

  place = u64.wrap(channel)
  if place < u64(@narrow_size) { return @first.narrow_cell(Int(place)) }
  if channel < 0 or channel >= @size { fail NoSuchChannel { channel, size: @size } }
  @first.cell(channel)
}

// Returns all but the lowest chunk of a count, given its place in the second level.
inline fn Counts.later_chunks(self, second_place: Size, count: ProofOnly<u64>) -> u64 {
  proved require @continues_at(second_place, count)
  claim result == bits_between(count, @first.layout.width, 64)
  claim Level.rank.calls.size < @later.size and Level.cell.calls.size <= @later.size

  var chunks = u64(0), place = second_place, shift = Int(@first.layout.width)
  for k, level in @later {
    // Nothing continues from the last level, so the loop always ends at its break.
    invariant k < @later.size and place < @later[k].size and @first.layout.width <= shift < 64
    invariant @later[k].values[place] == count >> shift
      and chunks == bits_between(count, @first.layout.width, shift)
    invariant Level.rank.calls.size == k and Level.cell.calls.size == k

    cell = level.cell(place)
    proof coding.one_step(level.layout, level.values, place)
    proof next_chunk(count, @first.layout.width, shift, level.layout.width)
    chunks |= (cell & level.layout.largest) << shift
    if cell <= level.layout.largest { break }
    place = level.rank(place)
    shift += level.layout.width
  }

  chunks
}

// Says that the second level has what's left of a count at this place.
spec fn Counts.continues_at(self, place: Int, count: u64) -> Bool {
  @later.size > 0
    and 0 <= place < @later[0].size
    and @later[0].values[place] == count >> @first.layout.width
}

// Reads each batch on any core, and returns its error, if it has one. The passes don't fail
// themselves, since a proof can't follow a parallel loop that does.
inline fn Counts.read_batches(self, channels: [Int], edit counts: [u64]) -> List<NoSuchChannel?> {
  require counts.size == channels.size
  claim result.size == channels.size.ceil_div(batch_size)
  claim @are_read(channels, counts, result, result.size)

  var errors = List<NoSuchChannel?>.filled(channels.size.ceil_div(batch_size), none)
  parallel.each_index(errors.size, k => {
    // The passes are proved as if they ran in order, since that gives the same result.
    invariant @are_read(channels, counts, errors, k)
    invariant every j in k..errors.size { errors[j] is none }

    batch = channels.chunk_up_to(k, batch_size)
    @read_batch(batch, edit counts.chunk_up_to(k, batch_size)) catch error { errors[k] = error }
  })

  errors
}

// Says that each of the first batches has either its first error or all of its counts.
spec fn Counts.are_read(
  self,
  channels: [Int],
  counts: [u64],
  errors: [NoSuchChannel?],
  batches: Int,
) -> Bool {
  counts.size == channels.size
    and batches <= errors.size
    and errors.size == channels.size.ceil_div(batch_size)
    and (every k in 0..batches {
      if errors[k] is some(error) {
        @is_first_error(error, channels[k * batch_size..min((k + 1) * batch_size, channels.size)])
      }
    })
    and every i in 0..min(batches * batch_size, channels.size) {
      if errors[i / batch_size] is none {
        0 <= channels[i] < @size and counts[i] == @stored()[channels[i]]
      }
    }
}

// A read that continues: where its latest chunk is, and which of the results it's filling in.
type Read { place: Size, slot: Size }

// Each step starts loading what a later step needs, so that the reads wait for memory together.
simd fn Counts.read_batch(self, channels: [Int], edit counts: [u64]) {
  require counts.size == channels.size
  claim fails == channels.any(channel => not (0 <= channel < @size))
  claim if succeeds { @has_counts(channels, counts) }
  claim if fails error { @is_first_error(error, channels) }
  claim Level.rank.calls.size <= channels.size * @later.size
  claim Level.cell.calls.size + Level.narrow_cell.calls.size
    <= channels.size + channels.size * @later.size

  var reads = @start_reads(channels, edit counts)
  spec (started, chunks) = (reads, counts)
  prove reads.size * @later.size <= channels.size * @later.size
  for k in 0..reads.size {
    invariant Level.rank.calls.size == k
    invariant Level.cell.calls.size + Level.narrow_cell.calls.size <= channels.size
    invariant reads.size == started.size and every j in k..reads.size { reads[j] == started[j] }
    invariant every j in 0..k {
      reads[j].slot == started[j].slot
        and @continues_at(reads[j].place, @stored()[started[j].place])
    }

    edit pending = reads[k]
    proof coding.one_step(@first.layout, @stored(), pending.place)
    pending.place = @first.rank(pending.place)
    @later[0].prefetch(pending.place)
  }

  for k, pending in reads {
    invariant Level.rank.calls.size <= reads.size - k + k * @later.size
    invariant Level.cell.calls.size + Level.narrow_cell.calls.size
      <= channels.size + k * @later.size
    invariant every j in 0..k { counts[started[j].slot] == @stored()[started[j].place] }
    invariant every slot in 0..counts.size {
      counts[slot] == chunks[slot] or counts[slot] == @stored()[channels[slot]]
    }

    proof all_chunks(@stored()[started[k].place], @first.layout.width)
    counts[pending.slot] |= @later_chunks(pending.place, proof_only(@stored()[started[k].place]))
    prove counts[pending.slot] == @stored()[started[k].place]
  }
}

// Fills in each count's lowest chunk, and returns the reads that continue.
inline fn Counts.start_reads(self, channels: [Int], edit counts: [u64]) -> List<Read> {
  require counts.size == channels.size
  claim fails == channels.any(channel => not (0 <= channel < @size))
  claim if succeeds { @are_started(channels, counts, result, channels.size) }
  claim if fails error { @is_first_error(error, channels) }
  claim Level.cell.calls.size + Level.narrow_cell.calls.size <= channels.size

  for channel in channels.first_items(lookahead) { @first.prefetch(channel) }
  var reads = List<Read>()
  for slot, channel in channels {
    // Each slot so far has its whole count, or a read that will finish it.
    invariant @are_started(channels, counts, reads, slot)
    invariant Level.cell.calls.size + Level.narrow_cell.calls.size <= slot

    if channels.get(slot + lookahead) is some(coming) { @first.prefetch(coming) }
    cell = @first_cell(channel)
    proof coding.one_step(@first.layout, @stored(), channel)
    counts[slot] = cell & @first.layout.largest
    if cell > @first.layout.largest {
      @first.prefetch_rank(channel)
      reads.push(Read { place: channel, slot })
    }
  }

  reads
}

// Says that the first slots have their lowest chunks, and that just those which lack more have
// reads.
spec fn Counts.are_started(
  self,
  channels: [Int],
  counts: [u64],
  reads: [Read],
  slots: Int,
) -> Bool {
  reads.size <= slots <= min(channels.size, counts.size)
    and (every slot in 0..slots {
      0 <= channels[slot] < @size
        and counts[slot] == @stored()[channels[slot]] & @first.layout.largest
        and (counts[slot] == @stored()[channels[slot]]
          or any pending in reads { pending.slot == slot })
    })
    and every pending in reads {
      pending.slot < slots
        and pending.place == channels[pending.slot]
        and @first.layout.goes_on(@stored()[pending.place])
    }
}

fn Builder.flush(edit self) {
  claim @draft.first.values == (old self).added() and @gathered.is_empty()

  @draft.add(@gathered)
  @gathered.clear()
  @review()
}

// Gives the draft the layout that suits its counts so far, if it has grown enough to look again.
// Changing it holds two drafts, so a steady run's has to have its final layout while it's small.
fn Builder.review(edit self) {
  claim @draft.first.values == old @draft.first.values

  if @draft.size_in_bytes() < @review_bytes { return }
  best = best_layouts(@draft.tally)[0]

  // A run whose width is still changing is likely to need continuation bits soon.
  is_settled = best.width == @draft.first.layout.width and best.cell_bits > 0
  layout = if is_settled { best } else { Layout.lossless(best.width) }
  proof if not layout.continues() {
    fit_in_more(@draft.first.values, @draft.tally.longest(), layout.width)
  }

  @draft.change_layout(layout)
  @review_bytes = max(first_review_bytes, 2 * @draft.size_in_bytes())
}

// Returns the starts of a run that isn't cut into several spectra.
fn one_spectrum() -> Offsets {
  var starts = Offsets.new()
  starts.push(0)
  starts
}

fn Counts.of(take draft: Draft, layouts: [Layout], take starts: Offsets) -> Counts {
  proved require can_hold(layouts, draft.tally.longest()), layouts[0] == draft.first.layout
  proved require every start in starts.plain() { start <= draft.first.size }
  claim result.size == old draft.first.size
  claim result.stored() == old draft.first.values
  claim result.edges.plain() == (old starts).plain() + [Int(result.size)]

  (first, later) = draft.into_levels(layouts)
  var edges = starts
  edges.push(first.size)
  edges.trim()
  Counts { size: first.size, narrow_size: first.narrow_size(), first, later, edges }
}
