// The frequency response from a first channel, the input, to a second, the output.

import math { pi }
import ./bands
import ./chance
import ./coherence as coherences { Sums }
import ./complex { Complex }
import ./confidence
import ./layout { Layout }
import ./options { Options }
import ./problem { Problem }
import ./scatter { Model }
import ./segments { Segment }
import ./uncertainty { Bounds, Fit, Uncertainty }

// The mean of the first channel's conjugated spectrum times the second's, scaled as a density is.
pub data CrossDensity { real: F64, imaginary: F64 }

// The output's power in three parts. At a frequency with coherence c, the share c is explained by
// the input, and the rest is unexplained. Where coherence is none, all of it is undecided.
pub data PowerSplit { explained: F64, unexplained: F64, undecided: F64 }

// The units here are for an input in volts, an output in amperes and a rate in hertz.
pub type Response {
  pub readonly layout: Layout,
  pub readonly options: Options,
  pub readonly segments: List<Segment>,
  pub readonly frequencies: List<F64>,
  pub readonly coherence: List<F64?>,  // The same as `Coherence.values`.

  // These are one-sided, and averaged over the segments that are used for both channels.
  pub readonly first_density: List<F64>,           // In V²/Hz.
  pub readonly second_density: List<F64>,          // In A²/Hz.
  pub readonly cross_density: List<CrossDensity>,  // In V·A/Hz.

  // These are none exactly where coherence is.
  pub readonly gain: List<F64?>,   // In A/V.
  pub readonly phase: List<F64?>,  // In radians, above -π and up to π. A short delay is negative.

  fits: List<Fit?>,

  // The three parts of the output's power in each bin.
  explained: List<F64>,
  unexplained: List<F64>,
  undecided: List<F64>,
}
  claim @explained.size == @unexplained.size == @undecided.size == @layout.bin_count()
  claim @segments.count(segment => segment.status is :used) >= 2

pub Response is Equal

pub fn estimate(
  first: [F64],
  second: [F64],
  rate: F64,
  resolution: F64,
  options: Options,
) -> Response {
  (coherence, totals) = coherences.measure(first, second, rate, resolution, options)
  layout = coherence.layout
  used_count = coherence.segments.count(segment => segment.is_used())
  sums = List.filled_by(layout.bin_count(), bin => totals.sums(bin))
  shares = chance.shares(first, sums.map(sum => sum.first), coherence.segments, layout, options)
  fits = List.filled_by(sums.size, bin => {
    coherence.values[bin].map(value => fit_of(sums[bin], value, shares[bin]))
  })

  splits = List.filled_by(sums.size, bin => {
    split(mean_power(sums[bin].second, bin, used_count, layout), coherence.values[bin])
  })

  Response {
    layout,
    options,
    segments: coherence.segments,
    frequencies: coherence.frequencies,
    coherence: coherence.values,
    first_density: List.filled_by(sums.size, bin => {
      density(sums[bin].first, bin, used_count, layout)
    }),
    second_density: List.filled_by(sums.size, bin => {
      density(sums[bin].second, bin, used_count, layout)
    }),
    cross_density: List.filled_by(sums.size, bin => CrossDensity {
      real: density(sums[bin].cross.re, bin, used_count, layout),
      imaginary: density(sums[bin].cross.im, bin, used_count, layout),
    }),
    gain: fits.map(fit => fit?.gain),
    phase: List.filled_by(sums.size, bin => coherence.values[bin].map(_ => angle(sums[bin].cross))),
    fits,
    explained: splits.map(parts => parts.explained),
    unexplained: splits.map(parts => parts.unexplained),
    undecided: splits.map(parts => parts.undecided),
  }
}

// Turns one bin's sum over the used segments into their mean, with that of its mirror image.
fn mean_power(sum: F64, bin: Size, used_count: Size, layout: Layout) -> F64 {
  sum / F64(used_count) * layout.sides(bin)
}

fn density(sum: F64, bin: Size, used_count: Size, layout: Layout) -> F64 {
  finite(mean_power(sum, bin, used_count, layout) / layout.resolution())
}

// This goes by the sums and not the densities, which a high rate can round toward 0.
fn fit_of(sums: Sums, coherence: F64, chance_share: F64) -> Fit {
  Fit {
    gain: finite(sums.cross.magnitude() / sums.first),
    coherence,
    amplitude_ratio: sums.second.sqrt() / sums.first.sqrt(),
    chance_share,
  }
}

fn angle(cross: Complex) -> F64 {
  if cross.re == 0.0 and cross.im == 0.0 { return 0.0 }

  // Just below the negative axis, this rounds to -π.
  radians = cross.im.atan2(cross.re)
  if radians <= -pi { pi } else { radians }
}

fn split(power: F64, coherence: F64?) -> PowerSplit {
  share = coherence else return PowerSplit { explained: 0.0, unexplained: 0.0, undecided: power }
  PowerSplit { explained: share * power, unexplained: (1.0 - share) * power, undecided: 0.0 }
}

fn finite(value: F64) -> F64 {
  if not value.is_finite() { fail Problem.overflow }
  value
}

// The same as `Coherence.chance_threshold`.
pub fn Response.chance_threshold(self, level: F64 = 0.95) -> F64 fails Problem {
  confidence.check_level(level)
  confidence.chance_threshold(Model(@layout, @options, @segments).middle_freedom(), level)
}

// For each frequency that has a gain, limits that hold the true gain with a probability of about
// `level`, and a margin that holds the true phase as often. They suppose steady Gaussian noise
// that's added to the output, and are only rough at the two frequencies at each end.
pub fn Response.uncertainty(self, level: F64 = 0.95) -> List<Uncertainty?> fails Problem {
  confidence.check_level(level)
  bounds = Bounds(Model(@layout, @options, @segments).middle_freedom(), level)
  @fits.map(fit => fit.map(known => known.uncertainty(bounds)))
}

// Splits the output's power between two frequencies, in A². Each part follows the rules of
// `Spectrum.band_power`, so it adds up over neighboring bands.
pub fn Response.band_split(self, low: F64, high: F64) -> PowerSplit fails Problem {
  explained = bands.power(@explained, @layout, low, high)
  unexplained = bands.power(@unexplained, @layout, low, high)
  undecided = bands.power(@undecided, @layout, low, high)

  // The band's whole power has to fit, or the parts couldn't add up to it.
  if not (explained + unexplained + undecided).is_finite() { fail Problem.overflow }
  PowerSplit { explained, unexplained, undecided }
}
