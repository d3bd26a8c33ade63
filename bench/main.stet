// Times packing a run of about 50 million counts and reading it back, as an ordinary caller would.
// Build it with `stet build bench/main.stet -o tmp/bench`, and run `tmp/bench [LOAD]`.

import gammacounts { Builder, Counts, Region, Span }
import random
import /demo/spectra

const channels = 16_384
const spectra_in_run = 3000
const reads_in_batch = 4096

// The first is the usual load. The others show what tuning for it does to runs of other shapes.
type Load = peaks | scattered | bright | brightening | wide | tiny

fn main() -> u8 {
  name = Env.args().first()?.utf8_lossy() else "peaks"
  load = Load.from_name(name) else {
    Log.line("the loads are {Load.all}")
    return 2
  }

  var rng = random.new(1)
  size = spectra_in_run * channels
  match load {
    :peaks => time_run(spectra_with_peaks())
    :scattered =>
      time_run(List.filled_by(size, _ => rng.next() >> if rng.below(40) == 0 { 32 } else { 61 }))
    :bright => time_run(List.filled_by(size, _ => rng.next() >> 54))
    :brightening => time_run(List.filled_by(size, i => rng.next() >> (63 - 20 * i / size)))
    :wide => time_run(List.filled_by(size, _ => rng.next()))
    :tiny => time_tiny_runs()
  }

  0
}

// Twenty peaks of thousands to billions, each about twenty channels wide, on a falling background.
fn spectra_with_peaks() -> List<u64> {
  var means = List.filled_by(channels, channel => 0.3 + 5.0 * (-F64(channel) / 4000.0).exp())
  for peak in 0..20 {
    center = 300 + 787 * peak + peak * peak % 53
    height = 2000.0 * F64(2.2).powi(peak * 7 % 20)
    for offset in -10..=10 {
      means[center + offset] += height.pow(1.0 - F64(offset * offset) / 121.0)
    }
  }

  var detector = spectra.Detector.with_means(1, means), plain = List<u64>()
  plain.reserve_exact(spectra_in_run * channels)
  for _ in 0..spectra_in_run { plain.extend(detector.measure()) }
  plain
}

// Each job prints a sum of what it read, so that two builds can be compared.
fn time_run(plain: [u64]) {
  var rng = random.new(2)
  scattered = List.filled_by(plain.size, _ => rng.below(plain.size))

  run = timed("pack", () => gammacounts.pack(plain))
  built = timed("Builder", () => build(plain))
  Console.print("{built.size_in_bytes().with_commas()} bytes, with widths {built.chunk_widths()}")
  one_by_one = timed("get at random", () => sum_one_by_one(run, scattered))
  in_batches = timed("get_many", () => sum_in_batches(run, scattered))
  in_order = timed("get in order", () => sum_in_order(built))
  Console.print("sums: {one_by_one} {in_batches} {in_order}")

  whole = Span(0, spectra_in_run)
  areas = timed("areas", () => built.areas(Region(0, channels), whole))
  summed = timed("summed_spectrum", () => built.summed_spectrum(whole))
  Console.print("totals: {areas.sum()} {summed.sum()}")
}

fn time_tiny_runs() {
  var counts: List<u64> = [3, 0, 1, 9_000_000_000, 2, 0, 7, 1]
  total = timed("100,000 runs of 8 counts, packed, built and read", () => {
    var sum = u64(0)
    for round in 0..100_000 {
      counts[0] = u64(round % 8)
      sum += sum_in_order(gammacounts.pack(counts)) + sum_in_batches(build(counts), [3, 0, 5])
    }

    sum
  })

  Console.print("sum: {total}")
}

fn build(plain: [u64]) -> Counts {
  var builder = Builder.new()
  for spectrum in plain.chunks(channels) { builder.add(spectrum) }
  builder.finish()
}

fn sum_one_by_one(run: Counts, wanted: [Int]) -> u64 {
  var sum = u64(0)
  for channel in wanted { sum = sum +% run.get(channel) }
  sum
}

fn sum_in_batches(run: Counts, wanted: [Int]) -> u64 {
  var sum = u64(0)
  for batch in wanted.chunks(reads_in_batch) {
    for count in run.get_many(batch) { sum = sum +% count }
  }

  sum
}

fn sum_in_order(run: Counts) -> u64 {
  var sum = u64(0)
  for channel in 0..run.size { sum = sum +% run.get(channel) }
  sum
}

fn timed<T: Owned, E>(job: Str, work: fn() -> T fails E) -> T fails E {
  start = Clock.monotonic()
  answer = work()
  Console.print("{job}: {(Clock.monotonic() - start).ms()} ms")
  answer
}
