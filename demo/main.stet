// Packs a run of made-up spectra, and reads some channels of the last one.

import gammacounts
import ./spectra

const spectra_in_run = 100

fn main() {
  var detector = spectra.Detector.new(1), builder = gammacounts.Builder.new()
  for _ in 0..spectra_in_run { builder.add(detector.measure()) }
  run = builder.finish()

  Console.print("{run.size.with_commas()} counts in {run.size_in_bytes().with_commas()} bytes")
  Console.print("chunk widths: {run.chunk_widths()}")

  last = run.spectrum_count() - 1
  Console.print("background at 300 keV: {run.get_in(last, 300)}")
  for peak in spectra.peaks {
    Console.print("{peak.source} at {peak.channel} keV: {run.get_in(last, peak.channel)}")
  }

  _ = run.get(run.size) catch e { Console.print("{e}") }
}
