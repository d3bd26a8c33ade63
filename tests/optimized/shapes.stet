// Makes up the runs whose peak memory is checked. test/peak_memory.sh lists the ones that it tries.

import gammacounts { Builder, Counts, Region }
import random

pub const channels = 16_384
pub const full_size = 3000 * channels
const peak_width = 20.0

// A background of counts with up to `bits` bits. In the bright stretch, a share of the channels are
// in evenly spaced peaks, whose counts take `long_bits`. A few anywhere are enormous.
pub data Shape {
  size: Int,
  bits: Int,
  long_bits: Int,
  bright: Region,
  share: F64,
  is_graded: Bool = false,  // Then the peaks' counts have every length up to that.
  enormous: List<Int> = [],
  lengths: List<Int> = [channels],  // A Builder is given spectra of these lengths in turn.
}

// What a drawn run has besides its background. All but the first two have up to 128 enormous
// counts, and a graded kind's peaks have counts of many lengths.
pub type Kind =
  | flat  // Nothing.
  | one_enormous
  | no_peaks
  | scattered  // Peaks all along it, which may be common or very rare.
  | scattered_graded
  | tying  // Just so many peaks that two first widths tie.
  | tying_graded
  | bunched  // Peaks in one stretch.
  | bunched_graded

// How a run is cut into spectra for a Builder.
pub type Cut = even | mixed | tiny

// The seed decides all that the kind leaves open, such as the size and the counts' lengths.
pub fn Shape.draw(kind: Kind, seed: Int) -> Shape {
  var rng = random.new(seed)
  size = full_size / rng.between(1, if rng.chance(0.5) { 2 } else { 40 }) + rng.below(2) * 12_345
  bits = rng.below(if rng.chance(0.7) { 12 } else { 57 })
  long_bits = min(64, bits + rng.between(1, if rng.chance(0.5) { 10 } else { 64 }))
  var shape = Shape { size, bits, long_bits, bright: Region(0, size), share: 0.0 }
  shape.is_graded = kind is :scattered_graded | :tying_graded | :bunched_graded
  match kind {
    :flat => return shape
    :one_enormous => return Shape { ..shape, enormous: [rng.below(size)] }
    :no_peaks => {}
    :scattered | :scattered_graded => shape.share = F64(0.5).pow(1.0 + 20.0 * rng.float())
    :tying | :tying_graded => shape.share = shape.tying_share()
    :bunched | :bunched_graded => {
      start = rng.below(size)
      shape.bright = Region(start, start + (size >> rng.below(20)))
      shape.share = rng.float()
    }
  }

  few = if rng.chance(0.3) { 0 } else { 1 << rng.below(8) }
  shape.enormous = List.filled_by(few, _ => rng.below(size))
  shape
}

pub fn Shape.cut_into(self, cut: Cut) -> Shape {
  match cut {
    :even => Shape { ..self, lengths: [channels] }
    :mixed => Shape { ..self, lengths: [100, 10_007] }

    // Tiny spectra of uneven lengths take more to list than to store.
    :tiny => Shape { ..self, lengths: [0, 1, 2, 3], size: min(@size, 4_000_000) }
  }
}

// Returns the share at which a wider first level becomes best, where a sample can't tell which is.
fn Shape.tying_share(self) -> F64 {
  var low = 0.0, high = 1.0
  for _ in 0..16 {
    share = (low + high) / 2.0
    run = gammacounts.pack(Shape { ..self, share, enormous: [], lengths: [] }.counts(0, 100_000))
    if run.chunk_widths()[0] == @bits { low = share } else { high = share }
  }

  low
}

// Each spectrum is made just before it's added.
pub fn Shape.build(self) -> Counts {
  var builder = Builder.new()
  @each_spectrum(spectrum => builder.add(spectrum))
  builder.finish()
}

pub fn Shape.joined(self) -> List<u64> {
  var plain = List<u64>()
  @each_spectrum(spectrum => plain.extend(spectrum))
  plain
}

fn Shape.each_spectrum(self, use_spectrum: fn([u64])) {
  var start = 0
  while start < @size {
    for length in @lengths {
      spectrum = @counts(start, min(length, @size - start))
      use_spectrum(spectrum)
      start += spectrum.size
    }
  }
}

// The same stretch always has the same counts.
pub fn Shape.counts(self, start: Int, length: Int) -> List<u64> {
  var rng = random.new(start)
  var counts = List.filled_by(length, k => {
    if not @is_in_peak(start + k) { return (rng.next() >> 1) >> (63 - @bits) }
    width = if @is_graded { rng.between(@bits + 1, @long_bits) } else { @long_bits }
    (rng.next() | (u64(1) << 63)) >> (64 - width)
  })

  for channel in @enormous {
    if start <= channel < start + length { counts[channel - start] = u64.max_value() }
  }

  counts
}

fn Shape.is_in_peak(self, channel: Int) -> Bool {
  peaks_before = F64(channel) * @share / peak_width
  @bright.start <= channel < @bright.end and peaks_before - peaks_before.floor() < @share
}
