// The frequency response from a first channel, the input, to a second, the output.

import math { pi }
import ./coherence as coherences { Coherence }
import ./complex { Complex }
import ./confidence
import ./layout { Layout }
import ./noise { Noise }
import ./options { Options }
import ./powers { mean_powers }
import ./problem { Problem }
import ./scatter { Model }
import ./segments { Segment }
import ./split { PowerSplit, SplitPowers }
import ./totals { Sums }
import ./uncertainty { Bounds, Fit, Uncertainty }

// The mean of the first channel's conjugated spectrum times the second's, scaled as a density is.
pub data CrossDensity { real: F64, imaginary: F64 }

// The units here are for an input in volts, an output in amperes and a rate in hertz.
pub type Response {
  pub readonly layout: Layout,
  pub readonly options: Options,
  pub readonly segments: List<Segment>,
  pub readonly frequencies: List<F64>,
  pub readonly coherence: List<F64?>,  // The same as `Coherence.values`.

  // These are one-sided, and averaged over the segments that are used for both channels.
  pub readonly first_density: List<F64>,           // In V²/Hz.
  pub readonly second_density: List<F64>,          // In A²/Hz.
  pub readonly cross_density: List<CrossDensity>,  // In V·A/Hz.

  // These are none exactly where coherence is.
  pub readonly gain: List<F64?>,   // In A/V.
  pub readonly phase: List<F64?>,  // In radians, above -π and up to π. A short delay is negative.

  fits: List<Fit?>,           // What the uncertainty is worked out from.
  split_powers: SplitPowers,  // What a band's split is added up from.
}
  claim @segments.count(segment => segment.status is :used) >= 2
  claim @gain.size == @phase.size == @fits.size == @coherence.size == @layout.bin_count()
  claim every bin, value in @coherence {
    (@gain[bin] is none) == (value is none) and (@phase[bin] is none) == (value is none)
  }
  claim every bin, fit in @fits { goes_with(fit, @coherence[bin]) }
  claim every gain in @gain {
    if gain is some(value) { value.is_finite() }
  }
  claim @first_density.size == @second_density.size == @cross_density.size == @layout.bin_count()
  claim every value in @first_density { value.is_finite() }
  claim every value in @second_density { value.is_finite() }
  claim every value in @cross_density { value.real.is_finite() and value.imaginary.is_finite() }
  claim @split_powers.bin_count() == @layout.bin_count()

pub Response is Equal

// Says that a response has all that `coherence` has.
pub spec fn Response.agrees_with(self, coherence: Coherence) -> Bool {
  identical(@layout, coherence.layout)
    and identical(@options, coherence.options)
    and identical(@segments, coherence.segments)
    and identical(@frequencies, coherence.frequencies)
    and identical(@coherence, coherence.values)
}

pub fn estimate(
  first: [F64],
  second: [F64],
  rate: F64,
  resolution: F64,
  options: Options,
  delay: Int,
) -> Response {
  (coherence, totals) = coherences.measure(first, second, rate, resolution, options, delay)
  layout = coherence.layout
  used_count = coherence.segments.count(segment => segment.is_used())
  sums = totals.sums()

  first_powers = mean_powers(sums.map(sum => sum.first), used_count, layout)
  second_powers = mean_powers(sums.map(sum => sum.second), used_count, layout)
  real = densities(mean_powers(sums.map(sum => sum.cross.re), used_count, layout), layout)
  imaginary = densities(mean_powers(sums.map(sum => sum.cross.im), used_count, layout), layout)

  noise = Noise.measure(first, second[delay..], coherence, sums)
  fits = fit_each(sums, coherence.values, noise)
  Response {
    layout,
    options,
    segments: coherence.segments,
    frequencies: coherence.frequencies,
    coherence: coherence.values,
    first_density: densities(first_powers, layout),
    second_density: densities(second_powers, layout),
    cross_density: List.filled_by(sums.size, bin => {
      CrossDensity { real: real[bin], imaginary: imaginary[bin] }
    }),
    gain: fits.map(fit => fit?.gain),
    phase: fits.map(fit => fit?.phase),
    fits,
    split_powers: SplitPowers(second_powers, coherence.values),
  }
}

fn densities(powers: [F64], layout: Layout) -> List<F64> {
  claim if succeeds {
    result.size == powers.size and every value in result { value.is_finite() }
  } else {
    fails :overflow
  }

  powers.map(power => finite(power / layout.resolution()))
}

// This goes by the sums and not the densities, which a high rate can round toward 0.
fn fit_each(sums: [Sums], coherence: [F64?], noise: Noise) -> List<Fit?> {
  require sums.size == coherence.size
  require sums.size == noise.unexplained_fractions.size == noise.chance_shares.size

  claim if succeeds { result.size == sums.size } else { fails :overflow }
  claim if succeeds {
    every bin, fit in result { goes_with(fit, coherence[bin]) }
  }

  List.filled_by(sums.size, bin => {
    value = try coherence[bin]
    sum = sums[bin]
    Fit {
      gain: finite(sum.cross.magnitude() / sum.first),
      phase: angle(sum.cross),
      coherence: value,
      unexplained_fraction: noise.unexplained_fractions[bin],
      amplitude_ratio: sum.second.sqrt() / sum.first.sqrt(),
      chance_share: noise.chance_shares[bin],
    }
  })
}

spec fn goes_with(fit: Fit?, coherence: F64?) -> Bool {
  known = fit else return coherence is none
  coherence is some(value) and identical(known.coherence, value) and known.gain.is_finite()
}

fn angle(cross: Complex) -> F64 {
  if cross.re == 0.0 and cross.im == 0.0 { return 0.0 }

  // Just below the negative axis, this rounds to -π.
  radians = cross.im.atan2(cross.re)
  if radians <= -pi { pi } else { radians }
}

fn finite(value: F64) -> F64 {
  if not value.is_finite() { fail Problem.overflow }
  value
}

// The same as `Coherence.chance_threshold`.
pub fn Response.chance_threshold(self, level: F64 = 0.95) -> F64 fails Problem {
  confidence.chance_threshold(@layout, @options, @segments, level)
}

// For each frequency that has a gain, limits that hold the true gain with a probability of about
// `level`, and a margin that holds the true phase as often. They suppose steady Gaussian noise
// that's added to the output, and that it and the response change little over a few frequency
// steps. They're only rough at the two frequencies at each end.
pub fn Response.uncertainty(self, level: F64 = 0.95) -> List<Uncertainty?> fails Problem {
  claim (fails :bad_level(_)) == not (0.0 < level < 1.0)
  claim if succeeds {
    result.size == @gain.size
      and every bin, found in result { (found is none) == (@gain[bin] is none) }
  }

  claim if succeeds {
    every found in result {
      if found is some(limits) { limits.high_gain.is_finite() }
    }
  }

  claim if succeeds and @chance_threshold(level) returns threshold {
    every bin, found in result {
      if found is some(limits) and @coherence[bin] is some(value) and value <= threshold {
        limits.low_gain == 0.0 and limits.phase_margin == pi
      }
    }
  }

  confidence.check_level(level)
  bounds = Bounds(Model(@layout, @options, @segments), level)
  @fits.map(fit => fit.map(known => known.uncertainty(bounds)))
}

// Splits the output's power between two frequencies, in A². Each part follows the rules of
// `Spectrum.band_power`, so it adds up over neighboring bands.
pub fn Response.band_split(self, low: F64, high: F64) -> PowerSplit fails Problem {
  claim if 0.0 <= low <= high <= @layout.rate / 2.0 {
    succeeds or fails :overflow
  } else {
    fails :bad_band(_, _, _)
  }

  claim if succeeds {
    result.explained.is_finite() and result.unexplained.is_finite() and result.undecided.is_finite()
  }

  @split_powers.band(@layout, low, high)
}
