// Makes up gamma-ray spectra: a few narrow peaks of billions, on a faint and noisy background.

import random

pub const channels = 4096  // Each is 1 keV wide, so a channel's number is its energy.

pub data Peak { source: Text, channel: Int, height: F64 }

pub const peaks: List<Peak> = [
  Peak { source: "Cs-137", channel: 662, height: 9.0e9 },
  Peak { source: "Co-60", channel: 1173, height: 2.5e9 },
  Peak { source: "Co-60", channel: 1332, height: 2.0e9 },
  Peak { source: "K-40", channel: 1461, height: 4.0e4 },
]

// The mean count in a channel, and the chance that it counts nothing.
type Rate { mean: F64, chance_of_zero: F64 }

pub type Detector { rng: random.Rng, rates: List<Rate> }

// The same seed always gives the same spectra.
pub fn Detector.new(seed: Int) -> Detector {
  Detector.with_means(seed, List.filled_by(channels, mean_at))
}

// Returns a detector whose channels count these amounts on average.
pub fn Detector.with_means(seed: Int, means: [F64]) -> Detector {
  rates = means.map(mean => Rate { mean, chance_of_zero: (-mean).exp() })
  Detector { rng: random.new(seed), rates }
}

// Returns the next spectrum.
pub fn Detector.measure(edit self) -> List<u64> {
  var spectrum = List<u64>()
  for rate in @rates { spectrum.push(poisson(edit @rng, rate)) }
  spectrum
}

fn mean_at(channel: Int) -> F64 {
  var mean = 0.3 + 5.0 * (-F64(channel) / 900.0).exp()
  for peak in peaks {
    mean += peak.height * (-F64(channel - peak.channel).powi(2) / 2.0).exp()
  }

  mean
}

// Draws a count. With a large mean, the normal distribution is close enough, and much faster.
fn poisson(edit rng: random.Rng, rate: Rate) -> u64 {
  if rate.mean > 100.0 {
    return u64((rate.mean + rate.mean.sqrt() * rng.normal()).to_int_clamped(0, Int.max_value()))
  }

  var count = u64(0), product = rng.float()
  while product > rate.chance_of_zero {
    count += 1
    product *= rng.float()
  }

  count
}
