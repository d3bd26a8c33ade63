// Tests reading and summing by spectrum, with only what a user can call.

import big
import gammacounts {
  Builder, ChannelDoesNotFit, Counts, NoSuchChannel, NoSuchSpectrum, Region, RegionDoesNotFit, Span,
  SpanDoesNotFit, UnequalLengths, pack,
}

fn build(spectra: [List<u64>]) -> Counts {
  var builder = Builder.new()
  for spectrum in spectra { builder.add(spectrum) }
  builder.finish()
}

fn even_run() -> Counts {
  build([[1, 0, 2, 5], [0, 70_000, 1, 3], [4, 4, 9_000_000_000, 0]])
}

fn uneven_run() -> Counts { build([[7, 8, 9], [1, 2, 3], [], [5, 6]]) }

fn huge_run() -> Counts {
  build([[u64.max_value(), u64.max_value(), 2], [u64.max_value(), 1, 0]])
}

fn lengths(run: Counts) -> List<Int> {
  List.filled_by(run.spectrum_count(), spectrum => Int(run.spectrum_length(spectrum)))
}

fn error_text<T: Owned, E: Shown>(call: fn() -> T fails E) -> Text {
  _ = call() catch error { return "{error}" }
  "no error"
}

test "each spectrum that's added has its number and its length" {
  expect lengths(even_run()) == [4, 4, 4]
  expect lengths(uneven_run()) == [3, 3, 0, 2]
  expect uneven_run().size == 8
  expect lengths(build([[], [], [1], []])) == [0, 0, 1, 0]
}

test "a plain list is one spectrum, even if it's empty" {
  expect lengths(pack([3, 0, 1])) == [3]
  expect lengths(pack([])) == [0]
}

test "a run with nothing added has no spectra" {
  run = build([])
  expect run.spectrum_count() == 0
  expect run.spectrum_length(0) fails NoSuchSpectrum { spectrum: 0, spectrum_count: 0 }
  expect run.summed_spectrum(Span(0, 0)) == []
}

test "a run with nothing added takes 24 bytes, and has nothing to read" {
  run = build([])
  expect run.chunk_widths() == [0] and run.size_in_bytes() == 24
  expect run.get_many([]) == []
  expect error_text(() => run.get_many([0])) == "there's no channel 0 in a run of 0 channels"
  expect error_text(() => run.areas(Region(0, 0), Span(0, 1)))
    == "span 0 to 1 doesn't fit a run of 0 spectra"
}

test "a copy of a Builder can be finished while the original goes on" {
  var builder = Builder.new()
  builder.add([1, 0, 2])
  first = (copy builder).finish()
  builder.add([0, 70_000, 1])
  second = builder.finish()

  expect first.spectrum_count() == 1 and first.get_spectrum(0) == [1, 0, 2]
  expect first.get(3) fails NoSuchChannel { channel: 3, size: 3 }
  expect second.spectrum_count() == 2 and second.summed_spectrum(Span(0, 2)) == [1, 70_000, 3]
}

test "a run doesn't change with the list that it was packed from, or with one that it returned" {
  var counts: List<u64> = [3, 0, 9_000_000_000]
  run = pack(counts)
  counts[2] = 1
  var answer = run.get_spectrum(0)
  answer[0] = 99

  expect counts == [3, 0, 1] and answer == [99, 0, 9_000_000_000]
  expect run.get_spectrum(0) == [3, 0, 9_000_000_000]
}

test "every spectrum comes back as it was added" (spectra: List<List<u64>>) {
  run = build(spectra)
  expect run.spectrum_count() == spectra.size
  for spectrum, counts in spectra {
    expect run.spectrum_length(spectrum) == counts.size
    expect run.get_spectrum(spectrum) == counts
    for channel, count in counts { expect run.get_in(spectrum, channel) == count }
    expect run.get_in(spectrum, counts.size) fails ChannelDoesNotFit { .. }
  }
}

test "a spectrum outside the run is an error that names it, whatever else is wrong" {
  run = even_run()
  spectrum = each(3, -1, Int.max_value(), Int.min_value())
  expect run.spectrum_length(spectrum) fails NoSuchSpectrum { spectrum, spectrum_count: 3 }
  expect run.get_in(spectrum, 9) fails NoSuchSpectrum { spectrum, spectrum_count: 3 }
  expect run.get_spectrum(spectrum) fails NoSuchSpectrum { spectrum, spectrum_count: 3 }
  expect run.get_region(spectrum, Region(3, 2)) fails NoSuchSpectrum { spectrum, spectrum_count: 3 }
}

expect even_run().get_in(2, 2) == 9_000_000_000

test "a channel outside its spectrum is an error, though get reads straight through" {
  run = even_run()
  channel = each(4, -1, Int.max_value(), Int.min_value())
  expect run.get_in(1, channel) fails ChannelDoesNotFit { channel, spectrum: 1, length: 4 }
  expect run.get(8) == 4
}

test "a whole spectrum, or a region of one, comes back in order" {
  expect even_run().get_spectrum(1) == [0, 70_000, 1, 3]
  expect even_run().get_region(1, Region(1, 3)) == [70_000, 1]
  expect even_run().get_region(1, Region(4, 4)) == []
  expect uneven_run().get_spectrum(2) == []
  expect uneven_run().get_spectrum(3) == [5, 6]
}

test "a region that doesn't fit is an error, even if it's empty" {
  (start, end) = each((2, 5), (3, 2), (5, 5), (-1, 2), (-1, -1), (Int.min_value(), Int.max_value()))
  region = Region(start, end)
  expect even_run().get_region(1, region) fails RegionDoesNotFit { region, spectrum: 1, length: 4 }
}

test "a region has an area in each spectrum of a span" {
  expect even_run().areas(Region(1, 3), Span(0, 3)) == [2, 70_001, 9_000_000_004]
  expect even_run().areas(Region(2, 2), Span(0, 3)) == [0, 0, 0]
  expect uneven_run().areas(Region(0, 2), Span(0, 2)) == [15, 3]
}

test "an empty span has no areas, whatever the region" {
  region = each(Region(0, 99), Region(3, 2), Region(Int.min_value(), Int.max_value()))
  expect even_run().areas(region, Span(3, 3)) == []
}

test "a span that doesn't fit is an error, whatever else is wrong" {
  (start, end) = each((1, 4), (2, 1), (4, 4), (-1, 2), (-1, -1), (Int.min_value(), Int.max_value()))
  span = Span(start, end)
  run = each(even_run(), build([[1], [2, 3], []]))
  expect run.areas(Region(0, 99), span) fails SpanDoesNotFit { span, spectrum_count: 3 }
  expect run.summed_spectrum(span) fails SpanDoesNotFit { span, spectrum_count: 3 }
}

test "areas fail with the first spectrum that the region doesn't fit" {
  region = each(Region(0, 2), Region(0, 3), Region(3, 3))
  expect uneven_run().areas(region, Span(0, 4)) fails RegionDoesNotFit {
    region,
    spectrum: 2,
    length: 0,
  }
}

test "areas past 64 bits can be printed, compared and subtracted" {
  areas = huge_run().areas(Region(0, 3), Span(0, 2))
  expect "{areas}" == "[36893488147419103232, 18446744073709551616]"
  expect areas[0] > areas[1]
  expect "{areas[1] - areas[0]}" == "-18446744073709551616"
}

// The plain version of a sum uses integers of any size.
fn plain_sum(counts: [u64]) -> Text {
  var sum = big.Integer.from_int(0)
  for count in counts { sum = sum.add(big.Integer.from_i128(count)) }
  "{sum}"
}

// Cuts counts into whole spectra of one length.
fn cut_evenly(counts: [u64], length: Int) -> List<List<u64>> {
  List.filled_by(counts.size / length, k => copy counts.chunk(k, length))
}

test "areas are the plain spectra's" (counts: List<u64>) {
  spectra = cut_evenly(counts, 4) + cut_evenly(counts, 3)
  region = each(Region(0, 3), Region(1, 2))
  span = Span(spectra.size / 3, spectra.size)
  plain = spectra[span.start..].map(spectrum => plain_sum(spectrum[region.start..region.end]))
  expect build(spectra).areas(region, span).map(area => "{area}") == plain
}

fn peak_run() -> Counts {
  build([
    [2, 3, 2, 10, 40, 12, 3, 1, 2, 2],
    [1, 1, 2, 5, 20, 6, 2, 2, 1, 0],
    [4, 5, 6, 3, 2, 4, 5, 6, 4, 3],
  ])
}

test "a net area is a region's area less its side bands', even if that's negative" {
  expect peak_run().net_areas(Region(3, 7), Span(0, 3)) == [57, 27, -7]
  expect peak_run().net_areas(Region(3, 7), Span(1, 2)) == [27]
  expect peak_run().areas(Region(3, 7), Span(0, 3)) == [65, 33, 14]
}

test "the upper band has the odd channel" {
  expect peak_run().net_areas(Region(3, 6), Span(0, 3)) == [56, 25, -8]
  expect peak_run().net_areas(Region(4, 5), Span(0, 3)) == [28, 14, -2]
}

test "an empty region's net area is 0, even at either end" {
  channel = each(5, 0, 10)
  expect peak_run().net_areas(Region(channel, channel), Span(0, 3)) == [0, 0, 0]
}

test "an empty span has no net areas, whatever the region" {
  region = each(Region(0, 99), Region(3, 2), Region(Int.min_value(), Int.max_value()))
  expect peak_run().net_areas(region, Span(2, 2)) == []
}

test "net areas have the errors of areas" {
  span = Span(1, 4)
  expect peak_run().net_areas(Region(3, 7), span) fails SpanDoesNotFit { span, spectrum_count: 3 }

  region = each(Region(6, 4), Region(0, Int.max_value()), Region(Int.min_value(), Int.max_value()))
  expect peak_run().net_areas(region, Span(1, 3)) fails RegionDoesNotFit {
    region,
    spectrum: 1,
    length: 10,
  }
}

test "net areas don't need spectra of one length" {
  run = build([[1, 2, 9, 8, 2, 1], [0, 1, 7, 7, 1, 0, 5, 5], [3, 3]])
  region = Region(2, 4)
  expect run.net_areas(region, Span(0, 2)) == [13, 12]
  expect run.net_areas(region, Span(0, 3)) fails RegionDoesNotFit { region, spectrum: 2, length: 2 }
}

test "net areas past 64 bits can be printed, compared and subtracted" {
  most = u64.max_value()
  run = build([[0, 0, most, most, 0, 0], [0, most, 0, 1, most, 0]])
  net_areas = run.net_areas(Region(2, 4), Span(0, 2))
  expect "{net_areas}" == "[36893488147419103230, -36893488147419103229]"
  expect net_areas[0] > net_areas[1]
  expect "{net_areas[1] - net_areas[0]}" == "-73786976294838206459"
}

test "side bands may reach either end of a spectrum" {
  expect peak_run().net_areas(Region(2, 7), Span(1, 2)) == [30]
  expect peak_run().net_areas(Region(0, 1), Span(0, 3)) == [-1, 0, -1]
}

test "a side band that leaves its spectrum is an error, though there are others on both sides" {
  region = each(Region(0, 2), Region(1, 5), Region(9, 10), Region(6, 9), Region(0, 10))
  expect peak_run().net_areas(region, Span(1, 2)) fails RegionDoesNotFit {
    region,
    spectrum: 1,
    length: 10,
  }
}

test "the first spectrum that a band doesn't fit is named, unless areas would fail" {
  run = build([[1, 2, 3, 4], [1, 2, 3], [1, 2, 3], [1, 2]])
  region = Region(1, 3)
  expect run.net_areas(region, Span(0, 3)) fails RegionDoesNotFit { region, spectrum: 1, length: 3 }
  expect run.net_areas(region, Span(0, 4)) fails RegionDoesNotFit { region, spectrum: 3, length: 2 }
}

test "a peak has a net area only if its lower band fits" {
  run = pack([1, 1, 50, 60, 50, 1, 1, 1, 1, 1])
  expect run.net_areas(Region(2, 5), Span(0, 1)) == [157]
  region = Region(1, 5)
  expect run.net_areas(region, Span(0, 1)) fails RegionDoesNotFit {
    region,
    spectrum: 0,
    length: 10,
  }
}

// Takes off one channel for each of the region's, from above and below it in turn. Returns none if
// that needs a channel which the spectrum doesn't have.
fn plain_net_area(counts: [u64], region: Region) -> i128? {
  var net_area = i128(0)
  for k in 0..region.end - region.start {
    beside = if k % 2 == 0 { region.end + k / 2 } else { region.start - 1 - k / 2 }
    net_area += i128(try counts.get(region.start + k)) - i128(try counts.get(beside))
  }

  net_area
}

test "every region's net area is the plain spectrum's, whatever is around it" (
  counts: List<u64>,
  other: List<u64>,
) {
  spectrum = copy counts.first_items(12)
  run = build([other, spectrum, other])
  for end in 0..=spectrum.size {
    for start in 0..=end {
      region = Region(start, end)
      if plain_net_area(spectrum, region) is some(plain) {
        expect run.net_areas(region, Span(1, 2)) == [plain]
      } else {
        expect run.net_areas(region, Span(1, 2)) fails RegionDoesNotFit { .. }
      }
    }
  }
}

test "a summed spectrum has each channel's sum over a span" {
  expect even_run().summed_spectrum(Span(0, 3)) == [5, 70_004, 9_000_000_003, 8]
  expect even_run().summed_spectrum(Span(1, 3)) == [4, 70_004, 9_000_000_001, 3]
  expect even_run().summed_spectrum(Span(1, 1)) == []
  expect uneven_run().summed_spectrum(Span(0, 2)) == [8, 10, 12]
  expect uneven_run().summed_spectrum(Span(2, 3)) == []
  expect "{huge_run().summed_spectrum(Span(0, 2))}"
    == "[36893488147419103230, 18446744073709551616, 2]"
}

test "a summed spectrum fails with the first spectrum of another length" {
  run = uneven_run()
  expect run.summed_spectrum(Span(0, 4)) fails UnequalLengths {
    spectrum: 2,
    length: 0,
    first_length: 3,
  }

  expect run.summed_spectrum(Span(2, 4)) fails UnequalLengths {
    spectrum: 3,
    length: 2,
    first_length: 0,
  }
}

test "unequal lengths are an error even if they even out" {
  run = build([[1, 2], [3], [4, 5, 6], [7, 8]])
  expect run.summed_spectrum(Span(0, 4)) fails UnequalLengths {
    spectrum: 1,
    length: 1,
    first_length: 2,
  }
}

test "a summed spectrum is the plain spectra's, whatever is around them" (
  counts: List<u64>,
  other: List<u64>,
) {
  spectra = cut_evenly(counts + [1, 2, 3], 3)
  run = build([other] + spectra + [other])
  plain = List.filled_by(3, channel => plain_sum(spectra.map(spectrum => spectrum[channel])))
  expect run.summed_spectrum(Span(1, 1 + spectra.size)).map(sum => "{sum}") == plain
}

test "spectra of one length add nothing to a run's size" {
  spectra = List.filled(2000, List.filled(each(0, 1, 3), u64(5)))
  joined = pack(spectra.flat_map(counts => counts))
  expect build(spectra).size_in_bytes() == joined.size_in_bytes()
}

test "the size has eight bytes for each spectrum, from the first of another length on" {
  spectra = List.filled_by(2000, k => List.filled(k % 3, u64(5)))
  joined = pack(spectra.flat_map(counts => counts))
  expect build(spectra).size_in_bytes() == joined.size_in_bytes() + 8 * 1999
}

test "each error prints as a sentence" {
  expect "{NoSuchSpectrum { spectrum: 3, spectrum_count: 3 }}"
    == "there's no spectrum 3 in a run of 3 spectra"
  expect "{SpanDoesNotFit { span: Span(2, 4), spectrum_count: 1 }}"
    == "span 2 to 4 doesn't fit a run of 1 spectrum"
  expect "{ChannelDoesNotFit { channel: 5, spectrum: 1, length: 4 }}"
    == "there's no channel 5 in spectrum 1, which has 4 channels"
  expect "{RegionDoesNotFit { region: Region(2, 5), spectrum: 3, length: 1 }}"
    == "region 2 to 5 doesn't fit spectrum 3, which has 1 channel"
  expect "{RegionDoesNotFit { region: Region(0, 4), spectrum: 3, length: 4 }}"
    == "region 0 to 4 with its side bands doesn't fit spectrum 3, which has 4 channels"
  expect "{UnequalLengths { spectrum: 2, length: 0, first_length: 3 }}"
    == "can't sum spectrum 2, which has 0 channels, since the span's first has 3"
}

test "the errors of a run with long spectra print their lengths with commas" {
  run = build([List.filled(16_384, u64(0)), List.filled(8192, u64(0))])
  both = Span(0, 2)
  expect error_text(() => run.summed_spectrum(both))
    == "can't sum spectrum 1, which has 8,192 channels, since the span's first has 16,384"
  expect error_text(() => run.net_areas(Region(9, 4), both))
    == "region 9 to 4 doesn't fit spectrum 0, which has 16,384 channels"
  expect error_text(() => run.net_areas(Region(8190, 8192), both))
    == "region 8190 to 8192 with its side bands doesn't fit spectrum 1, which has 8,192 channels"
}
