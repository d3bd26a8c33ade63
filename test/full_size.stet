// Packs 50 million counts and makes as many random reads, checking each against the plain list.

import gammacounts { Counts }
import random
import /demo/spectra
import ./checks { check, check_every_channel }

const spectra_in_run = 12_208
const reads_per_round = 1 << 16

// Each job takes a few seconds at most. This leaves room for a slow machine, but not for a scan.
const time_limit = 30s

fn main() {
  var detector = spectra.Detector.new(1), plain = List<u64>()
  plain.reserve_exact(spectra_in_run * spectra.channels)
  for _ in 0..spectra_in_run { plain.extend(detector.measure()) }
  plain[0] = u64.max_value()
  plain[plain.size - 1] = u64.max_value()

  start = Clock.monotonic()
  run = gammacounts.pack(plain)
  report("pack", Clock.monotonic() - start, run.size)
  check_every_channel("packed", run, plain)
  check_every_channel("built", build_by_spectrum(plain), plain)

  bits_each = F64(run.size_in_bytes()) * 8.0 / F64(run.size)
  Console.print(
    "{run.size} counts in {run.size_in_bytes()} bytes, {bits_each.to_fixed(2)} bits each, with widths {run.chunk_widths()}"
  )
  check(bits_each <= 6.0, "the run takes over 6 bits for each count")

  time_random_reads("plain list", plain, channels => channels.map(channel => plain[channel]))
  time_random_reads("get", plain, channels => channels.map(channel => run.get(channel)))
  time_random_reads("get_many", plain, channels => run.get_many(channels))
  check_all_zeros()
}

fn check_all_zeros() {
  var builder = gammacounts.Builder.new()
  for _ in 0..3000 { builder.add(List.filled(16_384, u64(0))) }
  run = builder.finish()
  check(run.size == 49_152_000, "a run of zeros has {run.size} channels")
  check(run.chunk_widths() == [0], "a run of zeros has widths {run.chunk_widths()}")
  check(run.size_in_bytes() == 24, "a run of zeros takes {run.size_in_bytes()} bytes")
  check(run.get_in(2999, 16_383) == 0, "the last of a run of zeros is wrong")
}

fn build_by_spectrum(plain: [u64]) -> Counts {
  start = Clock.monotonic()
  var builder = gammacounts.Builder.new()
  for spectrum in plain.chunks(spectra.channels) { builder.add(spectrum) }
  run = builder.finish()
  report("Builder", Clock.monotonic() - start, run.size)
  run
}

// Only the reading is timed, and not choosing the channels or checking the answers.
fn time_random_reads(
  job: Str,
  plain: [u64],
  read_all: fn([Int]) -> List<u64> fails gammacounts.NoSuchChannel,
) {
  var rng = random.new(2), reads = 0, elapsed = 0s
  while reads < plain.size {
    channels = List.filled_by(reads_per_round, _ => rng.below(plain.size))
    start = Clock.monotonic()
    counts = read_all(channels)
    elapsed += Clock.monotonic() - start
    check(counts == channels.map(channel => plain[channel]), "{job} gave a wrong count")
    reads += channels.size
  }

  report(job, elapsed, reads)
}

fn report(job: Str, elapsed: Duration, counts: Int) {
  nanoseconds_each = elapsed.float_seconds() * 1.0e9 / F64(counts)
  Console.print("{job}: {elapsed.ms()} ms, {nanoseconds_each.to_fixed(1)} ns a count")
  check(elapsed <= time_limit, "{job} took over {time_limit}")
}
