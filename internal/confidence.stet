// Confidence bands around an averaged spectrum, and the coherence that chance can reach.

import ./chi_squared
import ./layout { Layout }
import ./options { Options }
import ./problem { Problem }
import ./scatter { Model, Scatter }
import ./segments { Segment }

pub data Interval { low: F64, high: F64 }

// Says that an interval has finite ends, or else is the one that means that nothing is known.
pub spec fn is_usable(interval: Interval) -> Bool {
  (interval.low.is_finite() and interval.high.is_finite())
    or (interval.low == 0.0 and interval.high == F64.infinity())
}

pub fn check_level(level: F64) {
  if not (0.0 < level < 1.0) { fail Problem.bad_level(level) }
}

pub fn band(density: [F64], model: Model, level: F64) -> List<Interval> {
  check_level(level)

  middle = model.middle()
  (per_end, shared) = (separate_bins_per_end(middle.freedom), multipliers(middle, level))
  List.filled_by(density.size, bin => {
    (low, high) = if per_end <= bin < density.size - per_end {
      shared
    } else {
      own = model.scatter(bin) else return Interval { low: 0.0, high: F64.infinity() }
      multipliers(own, level)
    }

    finite_interval(density[bin] * low, density[bin] * high)
  })
}

// How many bins at each end of the spectrum are worked out one by one. The others share the middle
// bin's answer, so the narrower the band is, the closer to it theirs has to be.
//
// The worst case is a rectangular taper, where removing a line takes about 0.3 / k² of the power in
// bin k. From this bin on, that's about a twentieth of the standard error, √(2 / freedom).
fn separate_bins_per_end(freedom: F64) -> Int {
  max((2.0 * freedom.sqrt().sqrt()).to_int_clamped(), 12)
}

fn finite_interval(low: F64, high: F64) -> Interval {
  if not (low.is_finite() and high.is_finite()) { fail Problem.overflow }
  Interval { low, high }
}

// What a bin's density is multiplied by to get the ends of its interval.
fn multipliers(scatter: Scatter, level: F64) -> (F64, F64) {
  require 0.0 < level < 1.0

  (least, most) = chi_squared.limits(scatter.freedom, (1.0 - level) / 2.0)
  scale = scatter.freedom / scatter.retained
  (scale / most, scale / least)
}

// The coherence that unrelated noise stays below with a probability of `level`.
pub fn chance_threshold(layout: Layout, options: Options, segments: [Segment], level: F64) -> F64 {
  proved require segments.any(segment => segment.is_used())

  check_level(level)
  threshold_for(Model(layout, options, segments).middle().freedom, level)
}

// The chance threshold where a channel's density has this many degrees of freedom.
pub fn threshold_for(freedom: F64, level: F64) -> F64 {
  // With n independent segments, chance exceeds c with a probability of (1 - c)^(n - 1).
  independent = freedom / 2.0
  if independent <= 1.0 { return 1.0 }
  -((-level).log1p() / (independent - 1.0)).expm1()
}
