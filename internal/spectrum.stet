// The averaged power spectrum of one channel.

import math
import ./analyzer { Analyzer }
import ./confidence { Interval }
import ./layout { Layout, choose }
import ./options { Options }
import ./problem { Problem }
import ./scatter { Model }
import ./segments { Segment }

// The units here are for samples in volts and a rate in hertz.
pub type Spectrum {
  pub readonly layout: Layout,
  pub readonly options: Options,
  pub readonly segments: List<Segment>,
  pub readonly frequencies: List<F64>,  // In Hz, from 0 up to half the rate.
  pub readonly density: List<F64>,      // The one-sided power density at each frequency, in V²/Hz.
  pub readonly total_power: F64,        // In V².
  powers: List<F64>,                    // Each bin's part of the total.
}
  claim @segments.any(segment => segment.status is :used)
  claim @powers.size == @layout.bin_count()

pub fn estimate(samples: [F64], rate: F64, resolution: F64, options: Options) -> Spectrum {
  layout = choose(samples.size, rate, resolution, options.overlap)
  listed = segments.cut(layout, samples, samples)
  used_count = listed.count(segment => segment.is_used())
  if used_count == 0 { fail Problem.no_complete_segment }

  var analyzer = Analyzer(layout.length, options), sums = List.filled(layout.bin_count(), 0.0)
  for segment in listed {
    if not segment.is_used() { continue }
    analyzer.analyze(samples[segment.start..segment.end])
    for bin, edit sum in sums { sum += analyzer.bins[bin].power() }
  }

  powers = List.filled_by(sums.size, bin => sums[bin] / F64(used_count) * layout.sides(bin))
  density = powers.map(power => power / layout.resolution())
  total_power = math.sum(powers)
  if not (total_power.is_finite() and density.all(value => value.is_finite())) {
    fail Problem.overflow
  }

  Spectrum {
    layout,
    options,
    segments: listed,
    frequencies: layout.frequencies(),
    density,
    total_power,
    powers,
  }
}

// For each frequency, an interval that holds the true density with a probability of about `level`,
// if the signal is steady noise. It allows for the power that removing the trend takes from the
// lowest frequencies, and runs from 0 to infinity where that takes all of it.
pub fn Spectrum.confidence_band(self, level: F64 = 0.95) -> List<Interval> fails Problem {
  confidence.band(@density, Model(@layout, @options, @segments), level)
}

// The power between two frequencies, in V². Each bin's power is spread evenly over the frequencies
// that are nearest to it, so neighboring bands add up wherever they meet.
pub fn Spectrum.band_power(self, low: F64, high: F64) -> F64 fails Problem {
  // The recording says nothing about higher frequencies, so a band that reached them would be
  // undercounted.
  half_rate = @layout.rate / 2.0
  if not (0.0 <= low <= high <= half_rate) { fail Problem.bad_band(low, high, half_rate) }

  // These are measured in bins. Dividing by `half_rate` keeps them within `top`, however it
  // rounded.
  top = F64(@layout.length) / 2.0
  (from, to) = (low / half_rate * top, high / half_rate * top)

  var total = 0.0
  for bin in @layout.nearest_bin(from)..=@layout.nearest_bin(to) {
    // A bin at 0 or at half the rate is only half as wide as the others.
    (left, right) = (max(F64(bin) - 0.5, 0.0), min(F64(bin) + 0.5, top))
    total += @powers[bin] * ((min(right, to) - max(left, from)) / (right - left))
  }

  // These were added in another order than `total_power` was, so they can round higher.
  if not total.is_finite() { fail Problem.overflow }
  total
}
