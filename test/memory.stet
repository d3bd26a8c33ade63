// Checks the most memory that packing 50 million tiny counts takes, as the system measures it.

import gammacounts
import random
import ./checks { Failed, peak_memory }

// A sample at even steps would see the same channels in each of this many spectra.
const spectra_in_run = 12_224
const channels = 4096

// The packed run takes three bits a count, and a plain list takes eight bytes.
const limit_in_bytes = 2 * spectra_in_run * channels

fn main() {
  var rng = random.new(1)
  plain = List.filled_by(spectra_in_run * channels, i => draw_count(edit rng, i % channels))
  before = peak_memory()
  run = gammacounts.pack(plain)
  report("pack", peak_memory() - before, run)
}

// The lowest channels are under the detector's threshold, so they seldom count anything.
fn draw_count(edit rng: random.Rng, channel: Int) -> u64 {
  if channel < 64 and not rng.chance(0.001) { 0 } else { rng.next() >> 61 }
}

fn report(job: Str, bytes: Int, run: gammacounts.Counts) {
  usage = "{job} took {bytes.with_commas()} bytes for a run of {run.size_in_bytes().with_commas()}"
  if bytes > limit_in_bytes { fail Failed { reason: usage } }
  Console.print(usage)
}
