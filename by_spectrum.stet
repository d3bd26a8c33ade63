// Reads and sums a run by its spectra. Here, channels are numbered from 0 within each spectrum.

part of gammacounts

// The spectrum that was asked for, and how many there are.
pub data NoSuchSpectrum { spectrum: Int, spectrum_count: Size }

NoSuchSpectrum is Shown {
  fn text(self) -> Text {
    "there's no spectrum {@spectrum} in {run_text(@spectrum_count)}"
  }
}

fn run_text(spectrum_count: Size) -> Text {
  "a run of {spectrum_count.with_noun("spectrum", "spectra")}"
}

// Returns the number of spectra, including any empty ones.
pub fn Counts.spectrum_count(self) -> Size { @edges.count() - 1 }

// Returns the number of channels in a spectrum.
pub fn Counts.spectrum_length(self, spectrum: Int) -> Size fails NoSuchSpectrum {
  if not (0 <= spectrum < @spectrum_count()) {
    fail NoSuchSpectrum { spectrum, spectrum_count: @spectrum_count() }
  }

  @length_of(spectrum)
}

fn Counts.length_of(self, spectrum: Size) -> Size {
  proved require spectrum < @spectrum_count()

  @edges.at(spectrum + 1) - @edges.at(spectrum)
}
