// Reads and sums a run by its spectra. Here, channels are numbered from 0 within each spectrum.

part of gammacounts

// A stretch of a spectrum's channels, which includes its start and excludes its end.
pub data Region { start: Int, end: Int }

pub fn Region.new(start: Int, end: Int) -> Region { Region { start, end } }

// A region's side bands share its number of channels, and the upper one has any odd channel.
fn Region.with_bands(self) -> Region {
  require 0 <= @start <= @end <= Size.largest()

  width = @end - @start
  Region(@start - width / 2, @end + width.ceil_div(2))
}

// A stretch of a run's spectra, which includes its start and excludes its end.
pub data Span { start: Int, end: Int }

pub fn Span.new(start: Int, end: Int) -> Span { Span { start, end } }

// The spectrum that was asked for, and how many there are.
pub data NoSuchSpectrum { spectrum: Int, spectrum_count: Size }

NoSuchSpectrum is Shown {
  fn text(self) -> Text {
    "there's no spectrum {@spectrum} in {run_text(@spectrum_count)}"
  }
}

// The span that was asked for, and how many spectra there are.
pub data SpanDoesNotFit { span: Span, spectrum_count: Size }

SpanDoesNotFit is Shown {
  fn text(self) -> Text {
    "span {@span.start} to {@span.end} doesn't fit {run_text(@spectrum_count)}"
  }
}

// The channel that was asked for, and the spectrum that doesn't have it.
pub data ChannelDoesNotFit { channel: Int, spectrum: Size, length: Size }

ChannelDoesNotFit is Shown {
  fn text(self) -> Text {
    "there's no channel {@channel} in {spectrum_text(@spectrum, @length)}"
  }
}

// The region that was asked for, and the first spectrum that it doesn't fit. For net areas, it may
// be just the region's side bands that don't.
pub data RegionDoesNotFit { region: Region, spectrum: Size, length: Size }

RegionDoesNotFit is Shown {
  fn text(self) -> Text {
    bands = if 0 <= @region.start <= @region.end <= @length { " with its side bands" } else { "" }
    "region {@region.start} to {@region.end}{bands} doesn't fit {spectrum_text(@spectrum, @length)}"
  }
}

// The first spectrum whose length differs from that of a span's first, and both lengths.
pub data UnequalLengths { spectrum: Size, length: Size, first_length: Size }

UnequalLengths is Shown {
  fn text(self) -> Text {
    first = @first_length.with_commas()
    "can't sum {spectrum_text(@spectrum, @length)}, since the span's first has {first}"
  }
}

fn run_text(spectrum_count: Size) -> Text {
  "a run of {spectrum_count.with_noun("spectrum", "spectra")}"
}

fn spectrum_text(spectrum: Size, length: Size) -> Text {
  "spectrum {spectrum}, which has {length.with_noun("channel", "channels")}"
}

pub spec fn Counts.has_spectrum(self, spectrum: Int) -> Bool { 0 <= spectrum < @spectra().size }

pub spec fn Counts.has_region(self, spectrum: Int, region: Region) -> Bool {
  @has_spectrum(spectrum) and 0 <= region.start <= region.end <= @spectra()[spectrum].size
}

// The numbers of channels in a region's side bands.
pub spec fn Region.lower_width(self) -> Int { (@end - @start).floor_div(2) }

pub spec fn Region.upper_width(self) -> Int { @end - @start - @lower_width() }

// Says that a region and both of its side bands fit a spectrum.
pub spec fn Counts.has_bands(self, spectrum: Int, region: Region) -> Bool {
  @has_region(spectrum, region)
    and region.start - region.lower_width() >= 0
    and region.end + region.upper_width() <= @spectra()[spectrum].size
}

// A region's counts in one spectrum, less those of its side bands.
pub spec fn Counts.net_area(self, spectrum: Int, region: Region) -> Int {
  require @has_bands(spectrum, region)

  counts = @spectra()[spectrum]
  counts[region.start..region.end].sum()
    - counts[region.start - region.lower_width()..region.start].sum()
    - counts[region.end..region.end + region.upper_width()].sum()
}

pub spec fn Counts.has_span(self, span: Span) -> Bool {
  0 <= span.start <= span.end <= @spectra().size
}

// Says that there are spectra from start up to end, and that they all have this length.
pub spec fn Counts.have_length(self, start: Int, end: Int, length: Int) -> Bool {
  every k in start..end { @has_spectrum(k) and @spectra()[k].size == length }
}

// One channel's counts in the spectra from start up to end, added one by one.
pub spec fn Counts.channel_sum(self, channel: Int, start: Int, end: Int) -> Int {
  decreases end - start
  claim 0 <= result <= max(end - start, 0) * u64.max_value()

  if end <= start { return 0 }
  @channel_sum(channel, start, end - 1) + (@spectra().get(end - 1)?.get(channel) else 0)
}

// These say that an error is true of the run.
pub spec fn NoSuchSpectrum.is_true_of(self, run: Counts) -> Bool {
  not run.has_spectrum(@spectrum) and @spectrum_count == run.spectra().size
}

pub spec fn SpanDoesNotFit.is_true_of(self, run: Counts) -> Bool {
  not run.has_span(@span) and @spectrum_count == run.spectra().size
}

pub spec fn ChannelDoesNotFit.is_true_of(self, run: Counts) -> Bool {
  run.has_spectrum(@spectrum)
    and @length == run.spectra()[@spectrum].size
    and not (0 <= @channel < @length)
}

pub spec fn RegionDoesNotFit.is_true_of(self, run: Counts) -> Bool {
  run.has_spectrum(@spectrum)
    and @length == run.spectra()[@spectrum].size
    and not run.has_region(@spectrum, @region)
}

pub spec fn UnequalLengths.is_true_of(self, run: Counts, span: Span) -> Bool {
  run.has_span(span)
    and span.start < @spectrum < span.end
    and run.have_length(span.start, @spectrum, @first_length)
    and @length == run.spectra()[@spectrum].size
    and @length != @first_length
}

// Returns the number of spectra, including any empty ones.
pub fn Counts.spectrum_count(self) -> Size {
  claim result == @spectra().size

  @edges.count() - 1
}

// Returns the number of channels in a spectrum.
pub fn Counts.spectrum_length(self, spectrum: Int) -> Size fails NoSuchSpectrum {
  claim succeeds == @has_spectrum(spectrum)
  claim if succeeds { result == @spectra()[spectrum].size }
  claim if fails error { error.spectrum == spectrum and error.is_true_of(self) }

  @check_spectrum(spectrum)
  @length_of(spectrum)
}

// Returns the count in one channel of a spectrum.
pub fn Counts.get_in(self, spectrum: Int, channel: Int) -> u64
    fails NoSuchSpectrum | ChannelDoesNotFit {
  claim succeeds == (@has_spectrum(spectrum) and 0 <= channel < @spectra()[spectrum].size)
  claim if succeeds { result == @spectra()[spectrum][channel] }
  claim if fails NoSuchSpectrum(error) { error.spectrum == spectrum and error.is_true_of(self) }
  claim if fails ChannelDoesNotFit(error) {
    error.spectrum == spectrum and error.channel == channel and error.is_true_of(self)
  }

  claim Level.rank.calls.size <= @later.size
  claim terminates

  length = @spectrum_length(spectrum)
  if not (0 <= channel < length) { fail ChannelDoesNotFit { channel, spectrum, length } }
  @get(@edges.at(spectrum) + channel) catch _ { never }
}

// Returns all of a spectrum's counts, in order.
pub fn Counts.get_spectrum(self, spectrum: Int) -> List<u64> fails NoSuchSpectrum {
  claim succeeds == @has_spectrum(spectrum)
  claim if succeeds { result == @spectra()[spectrum] }
  claim if fails error { error.spectrum == spectrum and error.is_true_of(self) }
  claim Level.rank.calls.size <= @later.size
  claim terminates

  length = @spectrum_length(spectrum)
  @read_stretch(@edges.at(spectrum), length)
}

// Returns the counts in one region of a spectrum, in order.
pub fn Counts.get_region(self, spectrum: Int, region: Region) -> List<u64>
    fails NoSuchSpectrum | RegionDoesNotFit {
  claim succeeds == @has_region(spectrum, region)
  claim if succeeds { result == @spectra()[spectrum][region.start..region.end] }
  claim if fails NoSuchSpectrum(error) { error.spectrum == spectrum and error.is_true_of(self) }
  claim if fails RegionDoesNotFit(error) {
    error.spectrum == spectrum and error.region == region and error.is_true_of(self)
  }

  claim Level.rank.calls.size <= @later.size
  claim terminates

  @check_spectrum(spectrum)
  @check_region(spectrum, region)
  @read_stretch(@edges.at(spectrum) + region.start, region.end - region.start)
}

// Returns the sum of a region's counts in each spectrum of a span, in order. A run has at most 2^56
// counts, so any sum of them fits in an i128.
pub fn Counts.areas(self, region: Region, span: Span) -> List<i128>
    fails SpanDoesNotFit | RegionDoesNotFit {
  claim succeeds == (@has_span(span) and every k in span.start..span.end { @has_region(k, region) })
  claim if succeeds {
    result.size == span.end - span.start and every k in 0..result.size {
      result[k] == @spectra()[span.start + k][region.start..region.end].sum()
    }
  }

  claim if fails SpanDoesNotFit(error) { error.span == span and error.is_true_of(self) }
  claim if fails RegionDoesNotFit(error) {
    @has_span(span)
      and error.region == region
      and error.is_true_of(self)
      and span.start <= error.spectrum < span.end
      and every k in span.start..error.spectrum { @has_region(k, region) }
  }

  claim Level.rank.calls.size <= if succeeds { result.size * @later.size } else { 0 }
  claim terminates

  @check_region_over(span, region)

  var cursor = Cursor.new(@first, @later), areas = List.filled(span.end - span.start, i128(0))
  for k in 0..areas.size {
    // Each spectrum so far has its area, for at most one rank query in each level.
    invariant every j in 0..k {
      areas[j] == @spectra()[span.start + j][region.start..region.end].sum()
    }

    invariant cursor.counts() == @stored() and Level.rank.calls.size <= k * @later.size

    proof region_is_stored(self, span.start + k, region)
    cursor.move_to(@edges.at(span.start + k) + region.start)
    areas[k] = cursor.sum_next(region.end - region.start)
  }

  areas
}

// Returns a region's area less that of its two side bands, in each spectrum of a span, in order.
// The bands are just below and just above the region, and have to fit too.
pub fn Counts.net_areas(self, region: Region, span: Span) -> List<i128>
    fails SpanDoesNotFit | RegionDoesNotFit {
  claim succeeds == (@has_span(span) and every k in span.start..span.end { @has_bands(k, region) })
  claim if succeeds {
    result.size == span.end - span.start
      and every k in 0..result.size { result[k] == @net_area(span.start + k, region) }
  }

  claim if fails SpanDoesNotFit(error) { error.span == span and error.is_true_of(self) }
  claim if fails RegionDoesNotFit(error) {
    @has_span(span)
      and error.region == region
      and span.start <= error.spectrum < span.end
      and error.length == @spectra()[error.spectrum].size
      and if every k in span.start..span.end { @has_region(k, region) } {
        not @has_bands(error.spectrum, region)
          and every k in span.start..error.spectrum { @has_bands(k, region) }
      } else {
        error.is_true_of(self) and every k in span.start..error.spectrum { @has_region(k, region) }
      }
  }

  claim Level.rank.calls.size <= if succeeds { result.size * @later.size } else { 0 }
  claim terminates

  @check_region_over(span, region)
  if span.start == span.end { return [] }
  @check_bands_over(span, region)
  outer = region.with_bands()

  var cursor = Cursor.new(@first, @later), net_areas = List.filled(span.end - span.start, i128(0))
  for k in 0..net_areas.size {
    // Each spectrum so far has its net area, for at most one rank query in each level.
    invariant every j in 0..k { net_areas[j] == @net_area(span.start + j, region) }
    invariant cursor.counts() == @stored() and Level.rank.calls.size <= k * @later.size

    proof region_is_stored(self, span.start + k, Region(outer.start, region.start))
    proof region_is_stored(self, span.start + k, region)
    proof region_is_stored(self, span.start + k, Region(region.end, outer.end))

    // The bands touch the region, so the cursor only has to be moved once for all three.
    cursor.move_to(@edges.at(span.start + k) + outer.start)
    lower = cursor.sum_next(region.start - outer.start)
    area = cursor.sum_next(region.end - region.start)
    upper = cursor.sum_next(outer.end - region.end)
    net_areas[k] = area - lower - upper
  }

  net_areas
}

// Returns each channel's sum over the spectra of a span, which must all have the same length.
pub fn Counts.summed_spectrum(self, span: Span) -> List<i128>
    fails SpanDoesNotFit | UnequalLengths {
  claim succeeds
    == (@has_span(span)
      and every k in span.start..span.end { @spectra()[k].size == @spectra()[span.start].size })
  claim if succeeds {
    @have_length(span.start, span.end, result.size)
      and (span.start < span.end or result.size == 0)
      and every channel in 0..result.size {
        result[channel] == @channel_sum(channel, span.start, span.end)
      }
  }

  claim if fails SpanDoesNotFit(error) { error.span == span and error.is_true_of(self) }
  claim if fails UnequalLengths(error) { error.is_true_of(self, span) }
  claim Level.rank.calls.size <= @later.size
  claim terminates

  @check_span(span)
  if span.start == span.end { return [] }
  length = @common_length(span)

  // Each spectrum starts where the last ended, so the cursor only has to be moved once.
  var cursor = Cursor.new(@first, @later), totals = Totals.new(length)
  cursor.move_to(@edges.at(span.start))
  for spectrum in span.start..span.end {
    invariant cursor.counts() == @stored() and cursor.position() == @edges.plain()[spectrum]
    invariant totals.size() == length and every channel in 0..length {
      totals.at(channel) == @channel_sum(channel, span.start, spectrum)
    }

    proof spectrum_is_stored(self, spectrum)
    cursor.add_next(edit totals)
  }

  totals.list()
}

fn Counts.check_spectrum(self, spectrum: Int) {
  if not (0 <= spectrum < @spectrum_count()) {
    fail NoSuchSpectrum { spectrum, spectrum_count: @spectrum_count() }
  }
}

fn Counts.check_span(self, span: Span) {
  if not (0 <= span.start <= span.end <= @spectrum_count()) {
    fail SpanDoesNotFit { span, spectrum_count: @spectrum_count() }
  }
}

fn Counts.check_region(self, spectrum: Size, region: Region) {
  proved require spectrum < @spectrum_count()

  length = @length_of(spectrum)
  if not (0 <= region.start <= region.end <= length) {
    fail RegionDoesNotFit { region, spectrum, length }
  }
}

fn Counts.check_region_over(self, span: Span, region: Region) {
  @check_span(span)
  for spectrum in span.start..span.end {
    invariant every k in span.start..spectrum { @has_region(k, region) }

    @check_region(spectrum, region)
  }
}

// The region itself has to fit already, since an error of areas comes before any band's.
fn Counts.check_bands_over(self, span: Span, region: Region) {
  proved require @has_span(span), span.start < span.end
  proved require every k in span.start..span.end { @has_region(k, region) }
  claim succeeds == every k in span.start..span.end { @has_bands(k, region) }
  claim if fails error {
    error.region == region
      and span.start <= error.spectrum < span.end
      and error.length == @spectra()[error.spectrum].size
      and not @has_bands(error.spectrum, region)
      and every k in span.start..error.spectrum { @has_bands(k, region) }
  }

  outer = region.with_bands()
  for spectrum in span.start..span.end {
    // The bands fit each earlier spectrum, so an error names the first that they don't.
    invariant every k in span.start..spectrum { @has_bands(k, region) }

    length = @length_of(spectrum)
    if outer.start < 0 or outer.end > length { fail RegionDoesNotFit { region, spectrum, length } }
  }
}

fn Counts.common_length(self, span: Span) -> Size {
  proved require 0 <= span.start < span.end <= @spectrum_count()
  claim if succeeds { @have_length(span.start, span.end, result) }
  claim if fails error { error.is_true_of(self, span) }

  first_length = @length_of(span.start)
  for spectrum in span.start..span.end {
    length = @length_of(spectrum)
    if length != first_length { fail UnequalLengths { spectrum, length, first_length } }
  }

  first_length
}

fn Counts.length_of(self, spectrum: Size) -> Size {
  proved require spectrum < @spectrum_count()
  claim result == @spectra()[spectrum].size

  @edges.at(spectrum + 1) - @edges.at(spectrum)
}

// Returns some counts in a row, from a place in the whole run.
fn Counts.read_stretch(self, start: Size, length: Size) -> List<u64> {
  proved require start + length <= @size
  claim result == @stored()[start..start + length]
  claim Level.rank.calls.size <= @later.size

  var cursor = Cursor.new(@first, @later), counts = List.filled(length, u64(0))
  cursor.move_to(start)
  cursor.read_next(edit counts)
  counts
}

proof fn spectrum_is_stored(run: Counts, spectrum: Int) {
  require run.has_spectrum(spectrum)

  spec (start, end) = (run.edges.plain()[spectrum], run.edges.plain()[spectrum + 1])
  claim 0 <= start <= end <= run.size and run.spectra()[spectrum] == run.stored()[start..end]
}

proof fn region_is_stored(run: Counts, spectrum: Int, region: Region) {
  require run.has_region(spectrum, region)

  spec start = run.edges.plain()[spectrum]
  claim 0 <= start
    and start + region.end <= run.size
    and run.spectra()[spectrum][region.start..region.end]
      == run.stored()[start + region.start..start + region.end]
}
