// Checks sums at full size: their answers, their time and their memory. test/sums.sh runs it.

import gammacounts { Builder, Region, Span }
import random
import /test/checks { check, peak_memory }

const spectra_in_run = 3000
const channels = 16_384
const time_limit = 1s

// The summed spectrum takes a quarter of a megabyte, and the unpacked run would take 393.
const limit_in_bytes = 8 << 20

// Smaller runs come first, since only memory beyond the peak so far can be measured.
fn main() {
  check_a_million_spectra()
  check_sums(40)
  check_uneven_spectra()
  check_sums(2)
  check_one_long_spectrum()
}

// One count in `rarity` is huge.
fn check_sums(rarity: Int) {
  var rng = random.new(1), builder = Builder.new()
  var areas = List<i128>(), net_areas = List<i128>(), sums = List.filled(channels, i128(0))
  middle = Region(channels / 4, channels / 4 * 3)  // Its side bands are the rest of the spectrum.
  for _ in 0..spectra_in_run {
    spectrum =
      List.filled_by(channels, _ => rng.next() >> if rng.below(rarity) == 0 { 0 } else { 61 })
    builder.add(spectrum)
    area = spectrum.sum(count => i128(count))
    areas.push(area)
    net_areas.push(2 * spectrum[middle.start..middle.end].sum(count => i128(count)) - area)
    for channel, count in spectrum { sums[channel] += count }
  }

  run = builder.finish()
  whole = Span(0, spectra_in_run)
  check_job("areas, 1 in {rarity} huge", areas, () => run.areas(Region(0, channels), whole))
  check_job("net areas, 1 in {rarity} huge", net_areas, () => run.net_areas(middle, whole))
  check_job("summed spectrum, 1 in {rarity} huge", sums, () => run.summed_spectrum(whole))
}

// A plain list is one spectrum, so unpacking a spectrum would unpack the whole run.
fn check_one_long_spectrum() {
  plain = List.filled_by(spectra_in_run * channels, i => u64(i % 8))
  run = gammacounts.pack(plain)
  area = i128(plain.size / 8 * 28)
  check_job("one long area", [area], () => run.areas(Region(0, plain.size), Span(0, 1)))

  // The counts repeat, so they're all continuum.
  middle = Region(plain.size / 4, plain.size / 4 * 3)
  check_job("one long net area", [0], () => run.net_areas(middle, Span(0, 1)))
}

fn check_a_million_spectra() {
  var builder = Builder.new(), plain = List<u64>()
  for k in 0..1_000_000 {
    builder.add([u64(k % 8), 1])
    plain.extend([u64(k % 8), 1])
  }

  run = builder.finish()
  packed = gammacounts.pack(plain)
  check(run.get_spectrum(999_999) == [7, 1], "the last of a million spectra is wrong")
  check(run.chunk_widths() == packed.chunk_widths(), "the spectra changed the widths")
  check(run.size_in_bytes() <= packed.size_in_bytes() + 1000, "the spectra take over 1 KB")
  check_job(
    "a million spectra",
    [3_500_000, 1_000_000],
    () => run.summed_spectrum(Span(0, 1_000_000)),
  )
}

// If finding a spectrum walked through the earlier ones, or their counts, this would take minutes.
fn check_uneven_spectra() {
  var builder = Builder.new()
  for k in 0..1_000_000 { builder.add(List.filled(k % 4, u64(k))) }
  run = builder.finish()

  start = Clock.monotonic()
  for k in reverse 0..1_000_000 {
    check(run.get_spectrum(k) == List.filled(k % 4, u64(k)), "an uneven spectrum is wrong")
    check(Clock.monotonic() - start < 20s, "finding uneven spectra is slow")
  }
}

// The time is the best of a few tries, since other scripts may be running.
fn check_job<E>(job: Str, plain: [i128], work: fn() -> List<i128> fails E) {
  before = peak_memory()
  var best = 1h
  for _ in 0..5 {
    start = Clock.monotonic()
    answer = work()
    best = min(best, Clock.monotonic() - start)
    check(answer == plain, "{job}: a sum is wrong")
  }

  bytes = peak_memory() - before
  usage = "{job}: {best.ms()} ms, and {bytes.with_commas()} more bytes"
  check(best < time_limit and bytes <= limit_in_bytes, usage)
  Console.print(usage)
}
