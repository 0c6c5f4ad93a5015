// The averaged power spectrum of one channel.

import math
import ./analyzer { Analyzer }
import ./layout { Layout, choose }
import ./options { Options }
import ./problem { Problem }
import ./segments { Segment }

// The units here are for samples in volts and a rate in hertz.
pub type Spectrum {
  pub readonly layout: Layout,
  pub readonly segments: List<Segment>,
  pub readonly frequencies: List<F64>,  // In Hz, from 0 up to half the rate.
  pub readonly density: List<F64>,      // The one-sided power density at each frequency, in V²/Hz.
  pub readonly total_power: F64,        // In V².
}

pub fn estimate(samples: [F64], rate: F64, resolution: F64, options: Options) -> Spectrum {
  layout = choose(samples.size, rate, resolution, options.overlap)
  listed = segments.cut(layout, samples, samples)
  used_count = listed.count(segment => segment.is_used())
  if used_count == 0 { fail Problem.no_complete_segment }

  var analyzer = Analyzer(layout.length, options), sums = List.filled(layout.bin_count(), 0.0)
  for segment in listed {
    if not segment.is_used() { continue }
    analyzer.analyze(samples[segment.start..segment.end])
    for bin, edit sum in sums { sum += analyzer.bins[bin].power() }
  }

  powers = List.filled_by(sums.size, bin => sums[bin] / F64(used_count) * layout.sides(bin))
  density = powers.map(power => power / layout.resolution())
  total_power = math.sum(powers)
  if not (total_power.is_finite() and density.all(value => value.is_finite())) {
    fail Problem.overflow
  }

  Spectrum { layout, segments: listed, frequencies: layout.frequencies(), density, total_power }
}
