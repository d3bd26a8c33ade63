// Checks runs of unusual shapes in a built program, since `stet test` uses no threads or vectors.

import gammacounts { Region, Span }
import random
import ./checks { Failed, check, check_every_channel }

const size = 1_500_001
const spectrum_length = 10_007

fn main() {
  var rng = random.new(1)
  check_shape("empty channels", List.filled(size, u64(0)))
  check_shape("any length", List.filled_by(size, _ => rng.next() >> rng.below(64)))
  check_shape("brightening", List.filled_by(size, i => rng.next() >> (63 - 64 * i / size)))
  check_shape("dimming", List.filled_by(size, i => rng.next() >> (64 * i / size)))
  for bits in 1..=12 {
    counts = List.filled_by(size, _ => rng.next() >> if rng.chance(0.02) { 0 } else { 64 - bits })
    check_shape("{bits} bits with outliers", counts)
  }
}

fn check_shape(shape: Str, plain: [u64]) {
  var builder = gammacounts.Builder.new()
  for spectrum in plain.chunks(spectrum_length) { builder.add(spectrum) }
  built = builder.finish()
  packed = gammacounts.pack(plain)
  check(
    built.chunk_widths() == packed.chunk_widths(),
    "{shape}: a Builder and pack chose different widths",
  )

  check_reads("{shape}, packed", packed, plain)
  check_reads("{shape}, built", built, plain)
  check_readers_at_once(shape, packed, plain)
  check_spectra_at_once(shape, built, plain)
  check_sums(shape, built, plain)
  check_net_areas(shape, built, plain)
}

// Each core reads its own part of one run, by calls that would each use every core.
fn check_readers_at_once(shape: Str, run: gammacounts.Counts, plain: [u64]) {
  var counts = List.filled(plain.size, u64(0))
  counts.parallel_chunks(50_000, (start, edit part) => {
    part.copy_from(run.get_many(List.filled_by(part.size, k => start + k)))
  })

  check(counts == plain, "{shape}: readers at once got a wrong count")
}

// Each core reads its own spectra of one run, whose last is shorter than the others.
fn check_spectra_at_once(shape: Str, run: gammacounts.Counts, plain: [u64]) {
  var counts = List.filled(plain.size, u64(0))
  counts.parallel_chunks(spectrum_length, (start, edit part) => {
    part.copy_from(run.get_region(start / spectrum_length, Region(0, part.size)))
  })

  check(counts == plain, "{shape}: a spectrum came back wrong")
}

// The span leaves out the first spectrum and the short last one, and the region both ends of each.
fn check_sums(shape: Str, run: gammacounts.Counts, plain: [u64]) {
  (region, span) = (Region(3, spectrum_length - 2), Span(1, plain.size / spectrum_length))
  var areas = List<i128>(), sums = List.filled(spectrum_length, i128(0))
  for k in span.start..span.end {
    spectrum = plain.chunk(k, spectrum_length)
    areas.push(spectrum[region.start..region.end].sum(count => i128(count)))
    for channel, count in spectrum { sums[channel] += count }
  }

  check(run.areas(region, span) == areas, "{shape}: an area is wrong")
  check(run.summed_spectrum(span) == sums, "{shape}: the summed spectrum is wrong")
}

// The region has 5,001 channels, and the span leaves out the short last spectrum.
fn check_net_areas(shape: Str, run: gammacounts.Counts, plain: [u64]) {
  net_areas = List.filled_by(plain.size / spectrum_length, k => {
    counts = plain.chunk(k, spectrum_length).map(count => i128(count))
    counts[2503..7504].sum() - counts[3..2503].sum() - counts[7504..10_005].sum()
  })

  check(
    run.net_areas(Region(2503, 7504), Span(0, net_areas.size)) == net_areas,
    "{shape}: a net area is wrong",
  )
}

fn check_reads(name: Str, run: gammacounts.Counts, plain: [u64]) {
  check_every_channel(name, run, plain)

  var rng = random.new(2), channels = List.filled_by(100_000, _ => rng.below(plain.size))
  check(
    run.get_many(channels) == channels.map(channel => plain[channel]),
    "{name}: get_many gave a wrong count",
  )

  // Other cores come to a bad channel sooner, but the error has to name the first in the list.
  channels[50_000] = plain.size
  channels[50_001..].fill(-1)
  _ = run.get_many(channels) catch e {
    if e.channel == plain.size { return }
  }

  fail Failed { reason: "{name}: get_many didn't name the first bad channel" }
}
