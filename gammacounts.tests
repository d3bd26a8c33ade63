import random
import ./codes/coding { Width }
import ./codes/widths { best_widths, layouts_for }

// Packs with widths of the test's choosing, to reach layouts that pack wouldn't pick.
fn pack_with(counts: [u64], widths: [Width]) -> Counts {
  layouts = layouts_for(Tally.of(counts), widths)
  Counts.of(Draft.of(counts, layouts[0]), layouts, one_spectrum())
}

// The plain version of a run is the list that it was packed from.
fn expect_same(packed: Counts, plain: [u64]) {
  expect packed.size == plain.size
  for channel, count in plain { expect packed.get(channel) == count }
  expect packed.get(plain.size) fails NoSuchChannel { .. }
  expect packed.get_many(List.filled_by(plain.size, channel => channel)) == plain
  spectra = List.filled_by(packed.spectrum_count(), spectrum => packed.get_spectrum(spectrum))
  expect spectra.flat_map(spectrum => spectrum) == plain
}

// Every power of two and its neighbors, which are where a count takes one more chunk.
fn edge_counts() -> List<u64> {
  var counts: List<u64> = [u64.max_value()]
  for bits in 0..64 {
    power = u64(1) << bits
    counts.extend([power - 1, power, power + 1])
  }

  counts
}

// Counts of every length, of which one in `rarity` is long.
fn mixed_counts(size: Size, rarity: Int, seed: Int) -> List<u64> {
  var rng = random.new(seed)
  List.filled_by(size, _ => rng.next() >> if rng.below(rarity) == 0 { rng.below(64) } else { 62 })
}

fn Level.chunk_list(self) -> List<u64> { List.filled_by(@size, i => @cell(i) & @layout.largest) }

fn Level.bit_list(self) -> List<u64> {
  if not @layout.continues() { return [] }
  List.filled_by(@size, i => @cell(i) >> @layout.width)
}

test "the layout, worked by hand" {
  packed = pack_with([1, 22, 3, 9], [2, 2, 2])
  levels = [packed.first] + packed.later
  expect levels.map(level => level.chunk_list()) == [[1, 2, 3, 1], [1, 2], [1]]
  expect levels.map(level => level.bit_list()) == [[0, 1, 0, 1], [1, 0], []]
}

test "every channel returns its count" (counts: List<u64>) { expect_same(pack(counts), counts) }

test "every channel returns its count with any widths" (counts: List<u64>, widths: List<Width>) {
  expect_same(pack_with(counts, widths + [32, 32]), counts)
}

test "counts at the edges of chunks of every width" {
  counts = edge_counts()
  expect_same(pack(counts), counts)
  for width in 1..=56 {
    expect_same(pack_with(counts, List<Width>.filled(64, width)), counts)
  }
}

test "a run of one count" {
  for count in edge_counts() { expect_same(pack([count]), [count]) }
}

test "runs that end at the edge of a word, a batch or a block" {
  size =
    each(0, 63, 64, 65, reads_per_batch - 1, reads_per_batch, reads_per_batch + 1, 65_536, 70_000)
  counts = mixed_counts(size, each(1, 50), size)
  expect_same(pack(counts), counts)
}

test "counts that the sample misses are kept, and still decide the widths" {
  var counts = List.filled(8192, u64(each(0, 5)))
  counts[0] = u64.max_value()
  expect Tally.of_sample(counts).longest() < 64
  expect_same(pack(counts), counts)
  expect pack(counts) == pack_with(counts, best_widths(Tally.of(counts)))
}

test "a list that's near a tie is drafted in two parts, whether or not its sample is right" {
  var counts =
    List.filled_by(2 * block_size + 100, i => u64(1) << if i % 36 == 0 { 31 } else { 23 })
  is_misled = each(false, true)
  if is_misled { counts[1] = u64.max_value() }
  sample = Tally.of_sample(counts)
  expect best_widths(sample) == [32] and safe_to_draft(sample, counts.size) == block_size

  packed = pack(counts)
  expect packed.chunk_widths() == if is_misled { [24, 8, 32] } else { [32] }
  expect packed == pack_with(counts, best_widths(Tally.of(counts)))
}

test "a channel outside the run is an error that names it" {
  channel = each(3, 4, 64, -1, Int.max_value(), Int.min_value())
  expect pack([5, 0, each(u64(7), 7000)]).get(channel) fails NoSuchChannel { channel, size: 3 }
}

expect "{NoSuchChannel { channel: 9, size: 3 }}" == "there's no channel 9 in a run of 3 channels"

test "tiny counts take a few bits each, however large the peaks are" {
  packed =
    pack(List.filled_by(20_000, i => if i % 1000 == 0 { u64.max_value() } else { u64(i % 8) }))
  expect packed.chunk_widths()[0] == 3

  // Three bits of chunk and one to continue are 10,000 bytes, and the rank directory adds 625.
  expect 10_625 <= packed.size_in_bytes() <= 10_900
}

test "the widths and the size cover every level, worked by hand" {
  packed = pack_with(List.filled_by(1024, i => u64(i)), [2, 7, 1])
  expect packed.chunk_widths() == [2, 7, 1]

  // Each level has its cells and 8 spare bytes. A directory has 2 for each group and 8 for a block.
  first = 1024 * 3 / 8 + 8 + 17 * 2 + 8
  second = 1020 * 8 / 8 + 8 + 16 * 2 + 8
  last = 512 / 8 + 8
  edges = 16
  expect packed.size_in_bytes() == first + second + last + edges
}

test "counts that can't be compressed take 24 bytes more than a plain list" {
  packed = pack(List.filled(6400, u64.max_value()))
  expect packed.chunk_widths() == [64] and packed.size_in_bytes() == 51_224
  expect packed.areas(Region(0, 6400), Span(0, 1)) == [118_059_162_071_741_130_336_000]
}

test "get_many takes channels in any order, and more than once" (seed: u8, reads: u16) {
  counts = mixed_counts(300, 3, seed)
  var rng = random.new(seed)
  channels = List.filled_by(Int(reads) % 1000, _ => rng.below(counts.size))
  expect pack(counts).get_many(channels) == channels.map(channel => counts[channel])
}

// Every read reaches the last level, so one more rank query would break get_many's tested claim.
test "get_many has no rank query to spare, in any batch" {
  counts = List.filled_by(100, channel => u64.max_value() - u64(channel))
  levels = each(1, 2, 4)
  packed = pack_with(counts, List<Width>.filled(levels, 64 / levels))
  expect packed.chunk_widths().size == levels

  reads = each(1, reads_per_batch, 3 * reads_per_batch + 1)
  channels = List.filled_by(reads, k => k * 37 % counts.size)
  expect packed.get_many(channels) == channels.map(channel => counts[channel])
}

test "get_many fails with the first channel that's outside the run" {
  channel = each(3, -1, Int.max_value(), Int.min_value())
  good = List.filled(each(0, 1, reads_per_batch), 2)
  expect pack([5, 0, 7]).get_many(good + [channel, 99]) fails NoSuchChannel { channel, size: 3 }
}

test "get_many names the first bad channel, even if a later batch has another" {
  channels = List.filled(2 * reads_per_batch - 1, 2) + [7] + List.filled(2 * reads_per_batch, -1)
  expect pack([5, 0, 7]).get_many(channels) fails NoSuchChannel { channel: 7, size: 3 }
}

test "a region can start at any channel, with any widths" (counts: List<u64>, widths: List<Width>) {
  packed = pack_with(counts, widths + [32, 32])
  for start in 0..=counts.size {
    end = min(start + 5, counts.size)
    expect packed.get_region(0, Region(start, end)) == counts[start..end]
  }
}

test "a region can cross a block of the rank directory, or be at its very end" {
  counts = mixed_counts(each(65_536, 70_000), 1, 1)
  packed = pack_with(counts, [0, 2, 30, 32])
  for start in [65_500, 65_536, counts.size] {
    expect packed.get_region(0, Region(start, counts.size)) == counts[start..]
  }
}

test "sums cover spectra that end at the edge of a cursor's batch, through several levels" {
  length = each(255, 256, 257, 600)
  counts = mixed_counts(3 * length, 3, length)
  edges = build(List.filled_by(3, k => copy counts.chunk(k, length))).edges
  run = Counts { ..pack_with(counts, [0, 2, 30, 32]), edges }
  expect run.areas(Region(0, length), Span(1, 3))
    == [1, 2].map(k => counts.chunk(k, length).sum(count => i128(count)))
  expect run.summed_spectrum(Span(1, 3))
    == List.filled_by(length, k => i128(counts[length + k]) + counts[2 * length + k])
}

fn build(spectra: [List<u64>]) -> Counts {
  var builder = Builder.new()
  for spectrum in spectra { builder.add(spectrum) }
  builder.finish()
}

// Compares all but where the spectra start.
fn expect_same_codes(built: Counts, packed: Counts) {
  expect Counts { ..built, edges: packed.edges } == packed
}

test "a Builder gives what pack does for its spectra joined" (spectra: List<List<u64>>) {
  joined = spectra.flat_map(spectrum => spectrum)
  expect_same(build(spectra), joined)
  expect_same_codes(build(spectra), pack(joined))
}

test "a Builder keeps counts of every size, in spectra of uneven lengths" {
  spectra = [[254, 255, 256, 255], List<u64>(), edge_counts(), mixed_counts(3001, 5, 1), [0]]
  expect_same(build(spectra), spectra.flat_map(spectrum => spectrum))
}

test "a Builder changes its width as a run brightens or dims, and stays small meanwhile" {
  lengths = each([0, 7, 20], [64, 3, 3], [3, 3, 64], [4, 4, 4])
  var rng = random.new(1), builder = Builder.new(), plain = List<u64>()
  for length in lengths {
    spectrum =
      List.filled_by(20_011, _ => (rng.next() >> (64 - max(length, 1))) * u64(Int(length > 0)))
    builder.add(spectrum)
    plain.extend(spectrum)
  }

  with_hindsight = Draft.of(plain, Layout.lossless(best_widths(Tally.of(plain))[0]))
  expect builder.draft.size_in_bytes() <= 2 * with_hindsight.size_in_bytes()
  run = builder.finish()
  expect_same(run, plain)
  expect_same_codes(run, pack(plain))
}

test "a steady run's draft has its final layout before finish, wherever a count first continues" {
  bits = each(12, 56)
  var rng = random.new(1)
  var counts = List.filled_by(100_000, _ => rng.next() >> (64 - bits))
  if each(none, some(0), some(95_000), some(99_999)) is some(channel) {
    counts[channel] = u64.max_value()
  }

  var builder = Builder.new()
  for spectrum in counts.chunks(10_000) { builder.add(spectrum) }

  packed = pack(counts)
  expect packed.chunk_widths()[0] == bits and builder.draft.first == packed.first
  expect_same_codes(builder.finish(), packed)
}

test "a Builder keeps the order of short and long spectra" {
  counts = mixed_counts(20_000, 40, 1)
  sizes = each([1, 9, 0], [short_spectrum - 1, short_spectrum], [100, 5000, 3])
  var builder = Builder.new(), added = 0
  while added < counts.size {
    for size in sizes {
      spectrum = counts[added..].first_items(size)
      builder.add(spectrum)
      added += spectrum.size
    }
  }

  expect_same_codes(builder.finish(), pack(counts))
}

test "a Builder holds tiny counts in under a byte each, however long its spectra are" {
  counts = List.filled_by(40_000, i => u64(i % 8))
  var builder = Builder.new()
  for spectrum in counts.chunks(each(1, short_spectrum - 1, short_spectrum, counts.size)) {
    builder.add(spectrum)
  }

  expect builder.draft.size_in_bytes() + 8 * builder.gathered.size + builder.starts.size_in_bytes()
    < counts.size
}
