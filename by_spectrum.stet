// Reads and sums a run by its spectra. Here, channels are numbered from 0 within each spectrum.

part of gammacounts

// The spectrum that was asked for, and how many there are.
pub data NoSuchSpectrum { spectrum: Int, spectrum_count: Size }

NoSuchSpectrum is Shown {
  fn text(self) -> Text {
    "there's no spectrum {@spectrum} in {run_text(@spectrum_count)}"
  }
}

// The channel that was asked for, and the spectrum that doesn't have it.
pub data ChannelDoesNotFit { channel: Int, spectrum: Size, length: Size }

ChannelDoesNotFit is Shown {
  fn text(self) -> Text {
    "there's no channel {@channel} in {spectrum_text(@spectrum, @length)}"
  }
}

fn run_text(spectrum_count: Size) -> Text {
  "a run of {spectrum_count.with_noun("spectrum", "spectra")}"
}

fn spectrum_text(spectrum: Size, length: Size) -> Text {
  "spectrum {spectrum}, which has {length.with_noun("channel", "channels")}"
}

// Returns the number of spectra, including any empty ones.
pub fn Counts.spectrum_count(self) -> Size { @edges.count() - 1 }

// Returns the number of channels in a spectrum.
pub fn Counts.spectrum_length(self, spectrum: Int) -> Size fails NoSuchSpectrum {
  if not (0 <= spectrum < @spectrum_count()) {
    fail NoSuchSpectrum { spectrum, spectrum_count: @spectrum_count() }
  }

  @length_of(spectrum)
}

// Returns the count in one channel of a spectrum.
pub fn Counts.get_in(self, spectrum: Int, channel: Int) -> u64
    fails NoSuchSpectrum | ChannelDoesNotFit {
  length = @spectrum_length(spectrum)
  if not (0 <= channel < length) { fail ChannelDoesNotFit { channel, spectrum, length } }
  @get(@edges.at(spectrum) + channel) catch _ { never }
}

fn Counts.length_of(self, spectrum: Size) -> Size {
  proved require spectrum < @spectrum_count()

  @edges.at(spectrum + 1) - @edges.at(spectrum)
}
