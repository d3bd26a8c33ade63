// A user's program, which claims that no call of the package panics, whatever it's given.
// slow/release_caller.sh releases it.

import gammacounts {
  Builder, ChannelDoesNotFit, Counts, NoSuchChannel, NoSuchSpectrum, Region, RegionDoesNotFit, Span,
  SpanDoesNotFit, UnequalLengths,
}

fn main() {
  run = pack([2, 3, 2, 10, 40, 12, 3, 1, 2, 2])
  Console.print("{net_areas(run, Region(3, 7), Span(0, 1))}")
}

pub fn pack(counts: [u64]) -> Counts {
  claim never panics

  gammacounts.pack(counts)
}

pub fn new_builder() -> Builder {
  claim never panics

  Builder.new()
}

pub fn add(edit builder: Builder, spectrum: [u64]) {
  claim never panics

  builder.add(spectrum)
}

pub fn finish(take builder: Builder) -> Counts {
  claim never panics

  builder.finish()
}

pub fn get(run: Counts, channel: Int) -> u64 {
  claim never panics

  run.get(channel)
}

pub fn get_many(run: Counts, channels: [Int]) -> List<u64> {
  claim never panics

  run.get_many(channels)
}

pub fn sizes(run: Counts, spectrum: Int) -> (List<Int>, Int, Int, Int) {
  claim never panics

  (run.chunk_widths(), run.size_in_bytes(), run.spectrum_count(), run.spectrum_length(spectrum))
}

pub fn get_in(run: Counts, spectrum: Int, channel: Int) -> u64 {
  claim never panics

  run.get_in(spectrum, channel)
}

pub fn get_spectrum(run: Counts, spectrum: Int) -> List<u64> {
  claim never panics

  run.get_spectrum(spectrum)
}

pub fn get_region(run: Counts, spectrum: Int, start: Int, end: Int) -> List<u64> {
  claim never panics

  run.get_region(spectrum, Region(start, end))
}

pub fn areas(run: Counts, region: Region, span: Span) -> List<i128> {
  claim never panics

  run.areas(region, span)
}

pub fn net_areas(run: Counts, region: Region, span: Span) -> List<i128> {
  claim never panics

  run.net_areas(region, span)
}

pub fn summed_spectrum(run: Counts, start: Int, end: Int) -> List<i128> {
  claim never panics

  run.summed_spectrum(Span(start, end))
}

pub fn run_errors(channel: NoSuchChannel, spectrum: NoSuchSpectrum, span: SpanDoesNotFit) -> Text {
  claim never panics

  "{channel} {spectrum} {span}"
}

pub fn spectrum_errors(
  channel: ChannelDoesNotFit,
  region: RegionDoesNotFit,
  lengths: UnequalLengths,
) -> Text {
  claim never panics

  "{channel} {region} {lengths}"
}

pub fn build_and_sum(spectra: [List<u64>], region: Region, span: Span) -> Text {
  claim never panics

  var builder = Builder.new()
  for spectrum in spectra { builder.add(spectrum) }
  run = builder.finish()
  "{run.net_areas(region, span)} {run.areas(region, span)} {run.summed_spectrum(span)}"
}
