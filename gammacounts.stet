// Stores a spectrometer's counts as directly addressable codes.
//
// Each count is split into chunks, lowest first. The first level has every count's first chunk, the
// second has the second chunks of the counts that need one, and so on. Beside each chunk is a bit
// that says whether its count continues, and the rank of that bit is the next chunk's place. With
// chunks of two bits, the counts 1, 22, 3 and 9 are:
//
//   level 0    chunks 01 10 11 01    continues 0 1 0 1
//   level 1    chunks 01 10          continues 1 0
//   level 2    chunks 01

pub module

import ./codes/chunks { Chunks, Width }
import ./codes/ranked_bits { RankedBits }
import ./codes/staging { Staging }
import ./codes/tally { Tally }
import ./codes/widths { best_widths }

// Counts are packed and read this many at a time, so that the scratch space stays in the fastest
// cache.
const batch_size = 256

type Shift = Int where 0 <= it < 64

type Level {
  shift: Shift,  // How many of a count's bits are in the levels before this one.
  chunks: Chunks,
  continues: RankedBits?,  // The last level has none, since every count ends there.
}

// A run of counts, whose channels are numbered from 0. It can't be changed once it's packed.
pub type Counts { pub readonly size: Size, levels: List<Level> }

// The channel that was asked for, and how many there are.
pub data NoSuchChannel { channel: Int, size: Size }

NoSuchChannel is Shown {
  fn text(self) -> Text {
    "there's no channel {@channel} in a run of {@size.with_noun("channel", "channels")}"
  }
}

// Packs counts, with chunk widths that are chosen to suit them.
pub fn pack(counts: [u64]) -> Counts {
  claim result.size == counts.size
  tested claim every channel, count in counts { result.get(channel) == count }

  tally = Tally.of(counts)
  var levels = empty_levels(tally, best_widths(tally))
  write(edit levels, counts)
  Counts { size: counts.size, levels }
}

// Collects a run one spectrum at a time, for when it's too long to hold at eight bytes a count.
pub type Builder { tally: Tally, staging: Staging }

pub fn Builder.new() -> Builder { Builder { tally: Tally.new(), staging: Staging.new() } }

// Adds a spectrum, whose channels are numbered on from those that were added before it.
pub fn Builder.add(edit self, spectrum: [u64]) {
  @tally.add(spectrum)
  @staging.extend(spectrum)
}

// Returns what pack would for all the counts that have been added.
pub fn Builder.finish(take self) -> Counts {
  var levels = empty_levels(@tally, best_widths(@tally))
  @staging.each_batch(batch_size, batch => write(edit levels, batch))
  Counts { size: @tally.size, levels }
}

// Returns the count that was stored in a channel.
pub fn Counts.get(self, channel: Int) -> u64 fails NoSuchChannel {
  claim fails == not (0 <= channel < @size)
  claim RankedBits.rank.calls.size <= @levels.size
  claim terminates
  claim never allocates

  var count = u64(0), place = @first_place(channel)
  for level in @levels {
    count |= level.chunks.get(place) << level.shift
    continues = level.continues else break
    if not continues.is_set(place) { break }
    place = continues.rank(place)
  }

  count
}

// Returns the counts of some channels, in the order given, or fails with the first that's missing.
// On a large run it's faster than calling get for each, since the reads wait for memory together.
pub fn Counts.get_many(self, channels: [Int]) -> List<u64> fails NoSuchChannel {
  claim fails == channels.any(channel => not (0 <= channel < @size))
  claim if succeeds { result.size == channels.size }

  var counts = List.filled(channels.size, u64(0))
  var reads = [Read { place: 0, slot: 0 }; batch_size]
  for start in 0..channels.size by batch_size {
    var unfinished = min(batch_size, channels.size - start)
    for i in 0..unfinished {
      reads[i] = Read { place: @first_place(channels[start + i]), slot: start + i }
    }

    for level in @levels {
      unfinished = level.advance(edit reads[..unfinished], edit counts)
      if unfinished == 0 { break }
    }
  }

  counts
}

// Returns the width in bits of each level's chunks, lowest first.
pub fn Counts.chunk_widths(self) -> List<Int> { @levels.map(level => Int(level.chunks.width)) }

// Returns the memory taken by the chunks, the continuation bits and their rank directories.
pub fn Counts.size_in_bytes(self) -> Int {
  @levels.sum(level => level.chunks.size_in_bytes() + (level.continues?.size_in_bytes() else 0))
}

// Every channel has a chunk in the first level, so its number is its place there.
fn Counts.first_place(self, channel: Int) -> Size {
  if channel < 0 or channel >= @size { fail NoSuchChannel { channel, size: @size } }
  channel
}

// A read in progress: where its next chunk is, and which of the results it's filling in.
type Read { place: Size, slot: Size }

// Adds this level's chunk to each read's count. Moves the reads that continue to the front, with
// their places in the next level, and returns how many they are.
fn Level.advance(self, edit reads: [Read], edit counts: [u64]) -> Size {
  for pending in reads {
    @chunks.prefetch(pending.place)
    if @continues is some(continues) { continues.prefetch(pending.place) }
  }

  for pending in reads { counts[pending.slot] |= @chunks.get(pending.place) << @shift }

  continues = @continues else return 0
  var kept: Size = 0
  for i in 0..reads.size {
    pending = reads[i]
    reads[kept] = pending
    kept += Int(continues.is_set(pending.place))
  }

  for edit pending in reads[..kept] { pending.place = continues.rank(pending.place) }
  kept
}

// Returns levels that have exactly enough room for the tallied counts. The widths have to add up to
// the longest count's, and any that are left over aren't used.
fn empty_levels(tally: Tally, widths: [Width]) -> List<Level> {
  var levels = List<Level>(), shift = 0, size = tally.size
  for width in widths {
    next_size = tally.longer_than(shift + width)
    continues = if next_size > 0 { RankedBits.new(size) } else { none }
    levels.push(Level { shift, chunks: Chunks.new(width, size), continues })
    if next_size == 0 { return levels }
    shift += width
    size = next_size
  }

  panic("the widths don't cover the longest count")
}

// Appends counts to levels that have room for them.
fn write(edit levels: [Level], counts: [u64]) {
  var scratch = [u64(0); batch_size]
  for batch in counts.chunks(batch_size) {
    var size = batch.size
    scratch[..size].copy_from(batch)
    for edit level in levels {
      level.chunks.extend(scratch[..size])
      edit continues = level.continues else break
      continues.mark_above(scratch[..size], level.chunks.largest)
      size = keep_high_bits(edit scratch[..size], level.chunks.width)
      if size == 0 { break }
    }
  }
}

// Drops the lowest chunk of each value, moves those that still have something left to the front,
// and returns how many they are. It doesn't branch on the values, since they're unpredictable.
fn keep_high_bits(edit values: [u64], width: Width) -> Size {
  var kept: Size = 0
  for i in 0..values.size {
    rest = values[i] >> width
    values[kept] = rest
    kept += Int(rest != 0)
  }

  kept
}
