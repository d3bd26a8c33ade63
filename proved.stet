// Rules that take several calls, stated with only what a user can call.

import ./gammacounts { Builder, Counts, Region }

// However a run is cut into spectra, each of its channels returns the count that was added,
// and each spectrum comes back as it was.
pub fn build_from(spectra: [List<u64>]) -> Counts {
  spec counts = joined(spectra)
  claim result.size == counts.size
  claim every channel in 0..result.size { result.get(channel) == counts[channel] }
  claim result.spectrum_count() == spectra.size
  claim every k, spectrum in spectra { result.get_spectrum(k) == spectrum }

  var builder = Builder.new()
  for k, spectrum in spectra {
    invariant builder.added() == joined(spectra[..k])
    invariant builder.spectra() == spectra[..k]

    builder.add(spectrum)
  }

  builder.finish()
}

pub spec fn joined(spectra: [List<u64>]) -> [u64] { spectra.flat_map(spectrum => spectrum) }

// A flat continuum never looks like a peak or a dip, however high it is and whatever the region.
pub proof fn flat_has_no_net_area(run: Counts, spectrum: Int, region: Region, height: u64) {
  require run.has_bands(spectrum, region)
  require every count in run.spectra()[spectrum] { count == height }
  claim run.net_area(spectrum, region) == 0
}
