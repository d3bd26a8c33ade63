// Checks one case's peak memory, which is the process's. test/peak_memory.sh runs each in turn.

import gammacounts { Counts, Region }
import random
import /codes/tally { Tally }
import /codes/widths { best_widths }
import /test/checks { Failed, check, check_every_channel, peak_memory }
import ./shapes { Cut, Kind, Shape, channels, full_size }

const megabyte = 1_000_000

// Whatever grows with a run, and isn't in its plan, is over 8 MB in this one.
const long_run = Shape {
  size: 8 * full_size,
  bits: 0,
  long_bits: 8,
  bright: Region(0, 8 * full_size),
  share: 0.0081,
}

fn main() {
  match Env.args().map(arg => arg.utf8_lossy()) {
    ["pack", "below_1000"] => check_one_enormous(1000, [10, 24], 77 * megabyte)
    ["pack", "below_8"] => check_one_enormous(8, [3, 31], 34 * megabyte)
    ["pack", "quiet_channels"] => check_quiet_channels()
    ["pack", "long"] => check_pack(long_run)
    ["pack", kind, seed] => check_pack(drawn_shape(kind, seed))
    ["build", "below_8"] => check_background(3, 39 * megabyte)
    ["build", "below_1024"] => check_background(10, 82 * megabyte)
    ["build", "long"] =>
      check_build(Shape { ..long_run, bits: 3, share: 0.0, enormous: [long_run.size - 1] })
    ["build", kind, cut_name, seed] => {
      cut = Cut.from_name(cut_name) else fail Failed { reason: "the cuts are {Cut.all}" }
      check_build(drawn_shape(kind, seed).cut_into(cut))
    }
    else => fail Failed { reason: "there's no such case" }
  }
}

fn drawn_shape(kind_name: Str, seed: Str) -> Shape {
  kind = Kind.from_name(kind_name) else fail Failed { reason: "the kinds are {Kind.all}" }
  Shape.draw(kind, seed.to_int() else fail Failed { reason: "a seed is a number" })
}

fn check_one_enormous(modulus: Int, widths: [Int], limit: Int) {
  var plain = List.filled_by(full_size, channel => u64(channel % modulus))
  plain[1_000_000] = 9_000_000_000
  before = peak_memory()
  run = gammacounts.pack(plain)
  check_rise(peak_memory() - before, limit, run)
  check(run.chunk_widths() == widths, "the widths are wrong")
  check(
    run.get_many([999_999, 1_000_000, 1_000_001]) == [u64(modulus - 1), 9_000_000_000, 1],
    "a count is wrong",
  )
  check_every_channel("packed", run, plain)
}

// The lowest 64 channels are under the detector's threshold, so they seldom count anything. A
// sample at even steps would see just those, in each of this many spectra.
fn check_quiet_channels() {
  (spectra_in_run, length) = (12_224, 4096)
  var rng = random.new(1)
  plain = List.filled_by(spectra_in_run * length, i => {
    if i % length < 64 and not rng.chance(0.001) { 0 } else { rng.next() >> 61 }
  })

  before = peak_memory()
  run = gammacounts.pack(plain)
  check_rise(peak_memory() - before, min(pack_plan(run, plain), 26_800_000), run)
  check(run.chunk_widths() == [3], "the widths are wrong")
  check_every_channel("packed", run, plain)
}

fn check_background(bits: Int, limit: Int) {
  shape = Shape { size: full_size, bits, long_bits: 64, bright: Region(0, 0), share: 0.0 }
  before = peak_memory()
  run = shape.build()
  check_rise(peak_memory() - before, limit, run)
  check(run.chunk_widths() == [bits], "the widths are wrong")
  check_every_channel("built", run, shape.joined())
}

fn check_pack(shape: Shape) {
  plain = shape.counts(0, shape.size)
  before = peak_memory()
  run = gammacounts.pack(plain)
  check_rise(peak_memory() - before, pack_plan(run, plain), run)
  check_every_channel("packed", run, plain)
}

// What README.md says to plan for.
fn pack_plan(run: Counts, plain: [u64]) -> Int {
  first_width = run.chunk_widths()[0]
  continuing = plain.count(count => count.bit_width() > first_width)
  run.size_in_bytes() + 16 * continuing + 8 * megabyte
}

fn check_build(shape: Shape) {
  before = peak_memory()
  run = shape.build()
  rise = peak_memory() - before
  plain = shape.joined()
  check_rise(rise, build_plan(run, plain), run)
  check_every_channel("built", run, plain)
}

// A run whose first width changes may take three times the most that it would have if it had ended
// anywhere along the way. This tries a few of those ends.
fn build_plan(run: Counts, plain: [u64]) -> Int {
  var most = pack_plan(run, plain) + plain.size / 4
  if is_steady(plain) { return most }
  for eighths in 1..8 {
    start = plain[..plain.size * eighths / 8]
    most = max(most, pack_plan(gammacounts.pack(start), start) + start.size / 4)
  }

  3 * most
}

fn is_steady(plain: [u64]) -> Bool {
  var tally = Tally.new(), first_widths = Set<Int>()
  for part in plain.chunks(channels) {
    tally.add(part)
    first_widths.add(best_widths(tally)[0])
  }

  first_widths.size == 1
}

fn check_rise(bytes: Int, limit: Int, run: Counts) {
  usage = "{bytes.with_commas()} of {limit.with_commas()} bytes, for widths {run.chunk_widths()}"
  check(bytes <= limit, usage)
  Console.print(usage)
}
