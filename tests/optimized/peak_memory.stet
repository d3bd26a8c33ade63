// Checks one case's peak memory, which is the process's. test/peak_memory.sh runs each in turn.

import gammacounts { Builder, Counts, Region }
import random
import /codes/tally { Tally }
import /codes/widths { best_widths }
import /test/checks { Failed, check, check_every_channel, peak_memory }

const channels = 16_384
const full_size = 3000 * channels
const peak_width = 20.0
const megabyte = 1_000_000

// A background of counts with up to `bits` bits. In the bright stretch, a share of the channels are
// in evenly spaced peaks, whose counts take `long_bits`. A few anywhere are enormous.
data Shape {
  size: Int,
  bits: Int,
  long_bits: Int,
  bright: Region,
  share: F64,
  is_graded: Bool = false,  // Then the peaks' counts have every length up to that.
  enormous: List<Int> = [],
  lengths: List<Int> = [channels],  // A Builder is given spectra of these lengths in turn.
}

// Whatever grows with a run, and isn't in its plan, is over 8 MB in this one.
const long_run = Shape {
  size: 8 * full_size,
  bits: 0,
  long_bits: 8,
  bright: Region(0, 8 * full_size),
  share: 0.0081,
}

fn main() {
  [job, name] = Env.args().map(arg => arg.utf8_lossy())
    else fail Failed { reason: "give a job, and a case's name or a seed" }

  match (job, name, name.to_int()) {
    ("pack", "below_1000", _) => check_one_enormous(1000, [10, 24], 77 * megabyte)
    ("pack", "below_8", _) => check_one_enormous(8, [3, 31], 34 * megabyte)
    ("pack", "long", _) => check_pack(long_run)
    ("pack", _, some(seed)) => check_pack(Shape.draw(seed))
    ("build", "below_8", _) => check_background(3, 39 * megabyte)
    ("build", "below_1024", _) => check_background(10, 82 * megabyte)
    ("build", "long", _) =>
      check_build(Shape { ..long_run, bits: 3, share: 0.0, enormous: [long_run.size - 1] })
    ("build", _, some(seed)) => check_build(Shape.draw_spectra(seed))
    else => fail Failed { reason: "there's no such case" }
  }
}

fn check_one_enormous(modulus: Int, widths: [Int], limit: Int) {
  var plain = List.filled_by(full_size, channel => u64(channel % modulus))
  plain[1_000_000] = 9_000_000_000
  before = peak_memory()
  run = gammacounts.pack(plain)
  check_rise(peak_memory() - before, limit, run)
  check(run.chunk_widths() == widths, "the widths are wrong")
  check(
    run.get_many([999_999, 1_000_000, 1_000_001]) == [u64(modulus - 1), 9_000_000_000, 1],
    "a count is wrong",
  )
  check_every_channel("packed", run, plain)
}

fn check_background(bits: Int, limit: Int) {
  shape = Shape { size: full_size, bits, long_bits: 64, bright: Region(0, 0), share: 0.0 }
  before = peak_memory()
  run = shape.build()
  check_rise(peak_memory() - before, limit, run)
  check(run.chunk_widths() == [bits], "the widths are wrong")
  check_every_channel("built", run, shape.joined())
}

fn check_pack(shape: Shape) {
  plain = shape.counts(0, shape.size)
  before = peak_memory()
  run = gammacounts.pack(plain)
  check_rise(peak_memory() - before, pack_plan(run, plain), run)
  check_every_channel("packed", run, plain)
}

// What README.md says to plan for.
fn pack_plan(run: Counts, plain: [u64]) -> Int {
  first_width = run.chunk_widths()[0]
  continuing = plain.count(count => count.bit_width() > first_width)
  run.size_in_bytes() + 16 * continuing + 8 * megabyte
}

fn check_build(shape: Shape) {
  before = peak_memory()
  run = shape.build()
  rise = peak_memory() - before
  plain = shape.joined()
  check_rise(rise, build_plan(run, plain), run)
  check_every_channel("built", run, plain)
}

// A run whose first width changes may take three times the most that it would have if it had ended
// anywhere along the way. This tries a few of those ends.
fn build_plan(run: Counts, plain: [u64]) -> Int {
  var most = pack_plan(run, plain) + plain.size / 4
  if is_steady(plain) { return most }
  for eighths in 1..8 {
    start = plain[..plain.size * eighths / 8]
    most = max(most, pack_plan(gammacounts.pack(start), start) + start.size / 4)
  }

  3 * most
}

fn is_steady(plain: [u64]) -> Bool {
  var tally = Tally.new(), first_widths = Set<Int>()
  for part in plain.chunks(channels) {
    tally.add(part)
    first_widths.add(best_widths(tally)[0])
  }

  first_widths.size == 1
}

fn Shape.draw(seed: Int) -> Shape {
  var rng = random.new(seed)
  size = full_size / rng.between(1, if rng.chance(0.5) { 2 } else { 40 }) + rng.below(2) * 12_345
  bits = rng.below(if rng.chance(0.7) { 12 } else { 57 })
  long_bits = min(64, bits + rng.between(1, if rng.chance(0.5) { 10 } else { 64 }))
  var shape = Shape { size, bits, long_bits, bright: Region(0, size), share: 0.0 }
  shape.is_graded = seed % 3 == 1
  match seed % 4 {
    0 => {}
    1 => shape.share = F64(0.5).pow(1.0 + 20.0 * rng.float())
    2 => shape.share = shape.tying_share()
    else => {
      start = rng.below(size)
      shape.bright = Region(start, start + (size >> rng.below(20)))
      shape.share = rng.float()
    }
  }

  few = if rng.chance(0.3) { 0 } else { 1 << rng.below(8) }
  shape.enormous = List.filled_by(few, _ => rng.below(size))
  shape
}

fn Shape.draw_spectra(seed: Int) -> Shape {
  var shape = Shape.draw(seed)

  // A third are just a background, with at most one enormous count.
  if seed % 3 == 0 {
    shape.share = 0.0
    shape.enormous.truncate(seed % 2)
  }

  if seed % 5 == 1 { shape.lengths = [100, 10_007] }

  // Tiny spectra of uneven lengths take more to list than to store.
  if seed % 5 == 0 {
    shape.lengths = [0, 1, 2, 3]
    shape.size = min(shape.size, 4_000_000)
  }

  shape
}

// Returns the share at which a wider first level becomes best, where a sample can't tell which is.
fn Shape.tying_share(self) -> F64 {
  var low = 0.0, high = 1.0
  for _ in 0..16 {
    share = (low + high) / 2.0
    run = gammacounts.pack(Shape { ..self, share, enormous: [], lengths: [] }.counts(0, 100_000))
    if run.chunk_widths()[0] == @bits { low = share } else { high = share }
  }

  low
}

// Each spectrum is made just before it's added.
fn Shape.build(self) -> Counts {
  var builder = Builder.new()
  @each_spectrum(spectrum => builder.add(spectrum))
  builder.finish()
}

fn Shape.joined(self) -> List<u64> {
  var plain = List<u64>()
  @each_spectrum(spectrum => plain.extend(spectrum))
  plain
}

fn Shape.each_spectrum(self, use_spectrum: fn([u64])) {
  var start = 0
  while start < @size {
    for length in @lengths {
      spectrum = @counts(start, min(length, @size - start))
      use_spectrum(spectrum)
      start += spectrum.size
    }
  }
}

// The same stretch always has the same counts.
fn Shape.counts(self, start: Int, length: Int) -> List<u64> {
  var rng = random.new(start)
  var counts = List.filled_by(length, k => {
    if not @is_in_peak(start + k) { return (rng.next() >> 1) >> (63 - @bits) }
    width = if @is_graded { rng.between(@bits + 1, @long_bits) } else { @long_bits }
    (rng.next() | (u64(1) << 63)) >> (64 - width)
  })

  for channel in @enormous {
    if start <= channel < start + length { counts[channel - start] = u64.max_value() }
  }

  counts
}

fn Shape.is_in_peak(self, channel: Int) -> Bool {
  peaks_before = F64(channel) * @share / peak_width
  @bright.start <= channel < @bright.end and peaks_before - peaks_before.floor() < @share
}

fn check_rise(bytes: Int, limit: Int, run: Counts) {
  usage = "{bytes.with_commas()} of {limit.with_commas()} bytes, for widths {run.chunk_widths()}"
  check(bytes <= limit, usage)
  Console.print(usage)
}
