// The averaged power spectrum of one channel.

import math
import ./analysis { Analysis, covers_used, mean_power, power_sum }
import ./analyzer { Analyzer }
import ./bands
import ./confidence { Interval, is_usable }
import ./layout { Layout, choose }
import ./options { Options }
import ./powers { mean_powers }
import ./problem { Problem }
import ./scatter { Model }
import ./segments { Segment, is_marked_right, lists_all }

// The units here are for samples in volts and a rate in hertz.
pub type Spectrum {
  pub readonly layout: Layout,
  pub readonly options: Options,
  pub readonly segments: List<Segment>,
  pub readonly frequencies: List<F64>,  // In Hz, from 0 up to half the rate.
  pub readonly density: List<F64>,      // The one-sided power density at each frequency, in V²/Hz.
  pub readonly total_power: F64,        // In V².
  powers: List<F64>,                    // Each bin's part of the total.
  averaged: ProofOnly<List<Analysis>>,
}
  claim @segments.any(segment => segment.status is :used)
  claim @powers.size == @density.size == @frequencies.size == @layout.bin_count()
  claim every bin, power in @powers { identical(power, mean_power(@averaged, bin, @layout.length)) }
  claim every bin, power in @powers {
    identical(@density[bin], power / (@layout.rate / F64(@layout.length)))
  }
  claim identical(@total_power, total_of(@powers))
  claim @total_power.is_finite() and every value in @density { value.is_finite() }

// Says that the segments of `samples` that were averaged are exactly those listed as used.
pub spec fn Spectrum.averages_used(self, samples: [F64]) -> Bool {
  covers_used(@averaged, @segments, samples)
}

pub fn estimate(samples: [F64], rate: F64, resolution: F64, options: Options) -> Spectrum {
  claim if succeeds { result.averages_used(samples) }

  layout = choose(samples.size, rate, resolution, options.overlap)
  listed = segments.cut(layout, samples, samples)
  used_count = listed.count(segment => segment.is_used())
  if used_count == 0 { fail Problem.no_complete_segment }

  totals = add_up(samples, listed, layout, options)
  powers = mean_powers(totals.sums, used_count, layout)
  density = powers.map(power => power / layout.resolution())
  total_power = total_of(powers)
  if not (total_power.is_finite() and density.all(value => value.is_finite())) {
    fail Problem.overflow
  }

  Spectrum {
    layout,
    options,
    segments: listed,
    frequencies: layout.frequencies(),
    density,
    total_power,
    powers,
    averaged: totals.analyses,
  }
}

// A claim can name this call, where it can't follow the loops of `math.sum`.
fn total_of(powers: [F64]) -> F64 { math.sum(powers) }

// Each bin's power, added up over some segments.
type Totals { sums: List<F64>, analyses: ProofOnly<List<Analysis>> = proof_only([]) }
  claim every bin, sum in @sums { identical(sum, power_sum(@analyses, bin)) }

fn add_up(samples: [F64], listed: [Segment], layout: Layout, options: Options) -> Totals {
  proved require lists_all(listed, layout.length, layout.step, samples.size)
  proved require every segment in listed { is_marked_right(segment, samples, samples) }

  claim result.sums.size == layout.bin_count()
  claim covers_used(result.analyses, listed, samples)

  var analyzer = Analyzer(layout.length, options)
  var totals = Totals { sums: List.filled(layout.bin_count(), 0.0) }
  for at, segment in listed {
    // The totals hold the used segments that have been passed, and nothing else.
    invariant covers_used(totals.analyses, listed[..at], samples)

    if not segment.is_used() { continue }
    analyzer.analyze(samples[segment.start..segment.end])
    totals.add(analyzer)
  }

  totals
}

// Adds the segment that was analyzed last.
fn Totals.add(edit self, analyzer: Analyzer) {
  require analyzer.bins.size == @sums.size

  claim identical(@analyses, old @analyses + [analyzer.latest()])

  for bin, edit sum in @sums { sum += analyzer.bins[bin].power() }
  @analyses = proof_only(@analyses + [analyzer.latest()])
}

// For each frequency, an interval that holds the true density with a probability of about `level`,
// if the signal is steady noise whose density changes little over a few frequency steps. It allows
// for the power that removing the trend takes from the lowest frequencies, and runs from 0 to
// infinity where that takes all of it.
pub fn Spectrum.confidence_band(self, level: F64 = 0.95) -> List<Interval> fails Problem {
  claim (fails :bad_level(_)) == not (0.0 < level < 1.0)
  claim if succeeds {
    result.size == @density.size and result.all(interval => is_usable(interval))
  }

  confidence.band(@density, Model(@layout, @options, @segments), level)
}

// The power between two frequencies, in V². Each bin's power is spread evenly over the frequencies
// that are nearest to it, so neighboring bands add up wherever they meet.
pub fn Spectrum.band_power(self, low: F64, high: F64) -> F64 fails Problem {
  claim if 0.0 <= low <= high <= @layout.rate / 2.0 {
    succeeds or fails :overflow
  } else {
    fails :bad_band(_, _, _)
  }

  claim if succeeds { result.is_finite() }

  bands.power(@powers, @layout, low, high)
}
